                      ⢀
  ⣄⣧⣤⣧⣇             ⢸⣾⣾⣾ ⣀⣆⡀⡀       ⣤⣤⣧⡄
 ⢀⣿⣿⣿⣿⣿⣇  ⣠⣧    ⢠⣾⣦⡀⢸⠛⡟⢻ ⣿⣿⣿⣇ ⣀⡇⡄   ⢿⢿⠿⡇
  ⠉⡏⢹⢩⠋⠁ ⠘⠻⡇⢀⣿⣿⣆ ⢻⠋⠁ ⣿ ⢇ ⢻⠛⡟⠋ ⣿⣿⣇   ⠈⡾⣸
   ⢣⢰⢹ ⡞⠃  ⡇ ⠈⡏  ⡸   ⡼⡀⠸ ⠘⡄⡇ ⠈⡏⢹ ⢀⣾⣶ ⡇⡜
   ⢸⣼⢻⡀⠈⡆⢀⢾  ⢀⡇ ⡰⡇ ⢠⠊⢀⠟⡄  ⢻  ⢀⠇⢸  ⠸⡀ ⡷⡁
    ⡇⠸⠈ ⡇⠈⡸ ⢠⢣⠃⢰⢱⠁ ⡎ ⢸ ⠁     ⠸⡀ ⠇  ⡇ ⡷⠑⠄
    ⠁   ⠸ ⡇ ⠈⡸ ⠊⢹    ⠈       ⠸⡀      ⠃
                     .  ..:-----:::-::::
                     .:-------::-=---::
             .::: .:::::::::..:::----:::

One Second of Red, no. 9223372036854775807, 40 by 12
     8h 31m of night, 1.014s of red
