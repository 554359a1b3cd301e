     .
                                  ⡇⡇
 .                              ⣧⣷⣿⣷⣧⡄
                               ⠰⣿⣿⣿⣿⣿⡷
                                 ⡇⢹⢡⠃
                                 ⡇⢸⢸
                                 ⡧⣻⢇
                                ⠠⠣⠻
                                ⠊⠈⠉
             . .. ..:::::----::::...
                    .:. .:-:::----=-
               .-::----::::::::::--::...:
                     ..          ..
 0h 25m of night           0.172s of red 

             ⡀  ⢠ ⢰⢀⢀      ⢀
  ⣴⣿⣿⡄  ⢠   ⣆⣧⡇⢠⣼⣾⣿⣿⣾⣤     ⣸⣴⣼⡀   ⡇⡇
   ⢹⠁ ⡀⢀⣼⣾⡇⠰⣿⣿⡇⢸⣿⣿⣿⣿⣿⣿ ⣸⣾⣶⡀⢸⣿⣿⡟ ⣧⣷⣿⣷⣧⡄
   ⡇ ⠿⡇⢸⣿⣿⣧ ⡇⡸ ⢸ ⢏⢹⠉⡇⢸ ⠉⢻⠋⠁ ⡸ ⡇⠰⣿⣿⣿⣿⣿⡷
  ⡜⡇ ⢠⠃⢸ ⣏⠝ ⡟  ⡇ ⢸⠸⣄⢱⢸  ⢸  ⡠⡇⢠⠃⢀ ⡇⢹⢡⠃
 ⡜⡸ ⢠⠊ ⢸⠔⠁ ⢰⠁ ⢸ ⢠⢻ ⡟⣇⠎ ⢀⢼ ⢰⠁⡇⡜ ⢸ ⡇⢸⢸
 ⠁⠃ ⡜ ⢀⠇  ⢠⠃  ⠘  ⢸ ⢫⠃ ⢠⠊⠙⡄⢸ ⢣⠁⢠⠊ ⡧⣻⢇
    ⠁ ⠘   ⡏      ⠈ ⠸ ⢰⠁  ⡇⠈ ⢸ ⠇ ⢠⢣⢻
          ⠃          ⠃   ⠇  ⠸   ⠊⠸⠝
.  .::::-----:--::.
     :=----==-::---:
.:-:--:::::::-----:::::::.
   .....              .
   One Second of Red, no. 3, 41 by 13
     8h 55m of night, 1.011s of red
