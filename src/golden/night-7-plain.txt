    ⡄⡀⡄     ⡄⣇⣄⡀                 ⢀⢠⣰⣸⣰⢠
    ⠿⡿⠇ ⢸⣰⣼ ⣿⣿⣿⣿⡇      ⡄⡀     ⢠⣴ ⢸⣿⣿⣿⣿⣿
   ⡠⠊   ⢾⣿⣿⡀⢸⠉⡏⢹ ⢀⢰⢠ ⣧⣶⣷⣧     ⠛⢿ ⠙⢻⠛⡟⢻⠛⠁
 ⣠⠎  ⣆⣦⣄ ⡇⡜ ⡸ ⡇⠸⡀⠸⢿⠿ ⣿⣿⣿⡇⢀⣴⣷⣆  ⢸  ⢸ ⡇⡜
⠰⡹   ⢿⣿⡇⢀⢷⠁⢀⠇⡰⢣⢰⠁ ⢸  ⡸ ⡇ ⠈⠙⡟⠉ ⡠⢺⠱⡀⠸⡀⡇⢇
 ⠇   ⠘⡄⡇⢸⢸ ⠘⡰⠁⣎⢸  ⢸⡀ ⠸⣀⢇  ⢠⠣⡀⠐⡅⢸ ⢣ ⢷⠁⢸
      ⢫⢇ ⢸  ⠁⠠⠛⠇  ⢸⠈⡆ ⡎⢸⡀ ⢸ ⠱⡀⠈⢾ ⠘⠄⢸
       ⠘ ⠘        ⡎ ⣸ ⠃⠘⠁ ⠎  ⠣ ⠘⠃  ⢸
..:-----.:::-::::..:..
.:.:.  .::::------- .
.:---::::::::::::::::..-::.
   ........    ....
        One Second of Red, no. 7
     9h 11m of night, 1.006s of red
