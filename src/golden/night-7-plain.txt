    ⡄⡀⡄     ⡄⣇⣄⡀                 ⢀⢠⣰⣸⣰⢠
    ⠿⡿⠇ ⢸⣰⣼ ⣿⣿⣿⣿⡇      ⡄⡀     ⢠⣴ ⢸⣿⣿⣿⣿⣿
   ⡠⠊   ⢾⣿⣿⡀⢸⠉⡏⢹ ⢀⢰⢠ ⣧⣶⣷⣧     ⠛⢿ ⠙⢻⠛⡟⢻⠛⠁
 ⣠⠎  ⣆⣦⣄ ⡇⡜ ⡸ ⡇⠸⡀⠸⢿⠿ ⣿⣿⣿⡇⢀⣴⣷⣆  ⢸  ⢸ ⡇⡜
⠰⡹   ⢿⣿⡇⢀⢷⠁⢀⠇⡰⢣⢰⠁ ⢸  ⡸ ⡇ ⠈⠙⡟⠉ ⡠⢺⠱⡀⠸⡀⡇⢇
 ⠇   ⠘⡄⡇⢸⢸ ⠘⡰⠁⣎⢸  ⢸⡀ ⠸⣀⢇  ⢠⠣⡀⠐⡅⢸ ⢣ ⢷⠁⢸
      ⢫⢇ ⢸  ⠁⠠⠛⠇  ⢸⠈⡆ ⡎⢸⡀ ⢸ ⠱⡀⠈⢾ ⠘⠄⢸
       ⠘ ⠘        ⡎ ⣸ ⠃⠘⠁ ⠎  ⠣ ⠘⠃  ⢸
..:-----.:::-::::..:..
.:.:.  .::::------- .
.:---::::::::::::::::..-::.
   ........    ....
   One Second of Red, no. 7, 40 by 12
     9h 11m of night, 1.006s of red
