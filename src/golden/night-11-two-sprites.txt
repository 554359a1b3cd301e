                                   .

          ⡀⡀
      ⡀⡀ ⡄⡇⡇
     ⡆⣧⣷⣾⣿⣿⣿⣷⣦⡆                      .
     ⣿⣿⣿⣿⣿⣿⣿⣿⣿⣿⡇
     ⠹⡻⡿⢿⠿⡿⢿⠿⡿⢻⠁                               .
      ⡇⢇⢸ ⢇⢸ ⡇⢸
      ⡇⢸⡜ ⢸⠸⡸⡀⠸⡀                                                              .
      ⡇⢰⡅ ⡎⢠⠃⡟⡄⡇
  .. ⡔⠱⠎⠘⢠⠃⢸⡠⣇⠸⢸                                                               .
    ⠈    ⢻ ⠘⡇⠃⠃⠈
      .     ⠇                                             .

         .::::...:::::::::............
       :=======---==========--::------::..
       .---==-----------------..::..:.
:.....::::--::::::--:---------::------:.    .::.
::::::::::.:::::::::::...:::::--:::::::::::::----:::...  .
     ...................  ....:.......... ..::::....

 0h 19m of night                                                  0.138s of red 

                                   .

          ⡀⡀    ⢀⢠⢰ ⢀⢠⢀
      ⡀⡀ ⡄⡇⡇    ⢸⣼⣼⣾⣾⣼⣼⢀
     ⡆⣧⣷⣾⣿⣿⣿⣷⣦⡆ ⢹⣿⣿⣿⣿⣿⣿⣿⡀            .
     ⣿⣿⣿⣿⣿⣿⣿⣿⣿⣿⡇⢸⠿⡿⢿⠿⡿⢿⠛⠁
     ⠹⡻⡿⢿⠿⡿⢿⠿⡿⢻⠁⢰⠁⢱⢸ ⡇⢸                        .
      ⡇⢇⢸ ⢇⢸ ⡇⢸ ⠸⡀⡜⢸ ⡇ ⡇
      ⡇⢸⡜ ⢸⠸⡸⡀⠸⡀⢠⡇⢫⡺ ⢸ ⡇                                                      .
      ⡇⢰⡅ ⡎⢠⠃⡟⡄⡇⠈⡇⢸⡇ ⠘⣄⠇
  .. ⡔⠱⠎⠘⢠⠃⢸⡠⣇⠸⢸  ⢸⠇  ⣿                                                        .
    ⠈    ⢻ ⠘⡇⠃⠃⠈  ⠸   ⡏
      .     ⠇      ⠃                                      .

          ..::::...::::::::::...........
        .-=======--==========---:-------::..  .
         :---=-----------------:.:--:::
::.....::.:--::::::--::---------:-------..   .:::.
.::::::::::..::::::::::....::::--:::::::::::::------::.....
 .      ........................:..........  .:::.

 0h 37m of night                                                  0.279s of red 

