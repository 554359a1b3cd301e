⡄⡆⡄⡄
⣿⣿⣿⣷⡇
⡿⢿⠿⡿⠗                                  .
⡇⢸ ⡇
⣣⢸ ⡇
⠛⢸ ⡇
 ⡎ ⠁
⠁⠃
     ..:::..:::...:..
.    :-------::. .:.
-----:-::-----:::::::::
   . .......... .. ...
 0h 25m of night          0.152s of red 

⡄⡆⡄⡄
⣿⣿⣿⣷⡇    ⢀⣄⣄⡀
⡿⢿⠿⡿⠗    ⣾⣿⣿⡇                          .
⡇⢸ ⡇     ⡕⢸ ⡇
⣣⢸ ⡇     ⢱⡎ ⠇
⠛⢸ ⡇    ⢀⠎⡇
⢀⡎ ⠁    ⠼ ⠱
⣇⠇      ⠈ ⠈
      ..:-:..::...:...
 .   .:------::.. .:
:-------::-----::::::::.
      ......... .......
 0h 49m of night          0.288s of red 

⡄⡆⡄⡄         ⢰⣼⣼⣄
⣿⣿⣿⣷⡇    ⢀⣄⣄⡀⢸⣿⣿⣿⣷
⡿⢿⠿⡿⠗    ⣾⣿⣿⡇⢸⠉⡏⡝⠁                     .
⡇⢸ ⡇     ⡕⢸ ⡇⢸⢠⠃⡇
⣣⢸ ⡇     ⢱⡎ ⠇⢸⡎⡰⡇
⠛⢸ ⡇    ⢀⠎⡇  ⢸⢰⠁⣣
⢀⡎ ⠁    ⢼ ⢱  ⠎⠘ ⠘
⣇⠇      ⠸ ⠸
      ...:-:..::...:..
      .-------::. ..:
::-------::-----::::::::
       ......... .......
 1h 12m of night          0.455s of red 

⡄⡆⡄⡄         ⢰⣼⣼⣄    ⢀
⣿⣿⣿⣷⡇    ⢀⣄⣄⡀⢸⣿⣿⣿⣷  ⢠⣼⣾⣾⣄
⡿⢿⠿⡿⠗    ⣾⣿⣿⡇⢸⠉⡏⡝⠁  ⠘⡿⢿⠿⡟              .
⡇⢸ ⡇     ⡕⢸ ⡇⢸⢠⠃⡇    ⡇⢸ ⡇
⣣⢸ ⡇     ⢱⡎ ⠇⢸⡎⡰⡇    ⢸⢛⠄⡇
⠛⢸ ⡇    ⢀⠎⡇  ⢸⢰⠁⣣    ⡸⡜⡄⡇
⢀⡎ ⠁    ⢼ ⢱  ⠎⠘ ⠘   ⡔⡟⡌⡇⠁
⣇⠇      ⠸ ⠸        ⠈ ⠃⠃⠁
       :.:-:..::...::..
  .    :-----=-::. .:.
::::-----::--=---::::::-:
        ................
 1h 33m of night          0.639s of red 

⡄⡆⡄⡄         ⢰⣼⣼⣄    ⢀
⣿⣿⣿⣷⡇    ⢀⣄⣄⡀⢸⣿⣿⣿⣷  ⢠⣼⣾⣾⣄
⡿⢿⠿⡿⠗ ⣤⣄ ⣾⣿⣿⡇⢸⠉⡏⡝⠁  ⠘⡿⢿⠿⡟              .
⡇⢸ ⡇ ⠐⢿⠟ ⡕⢸ ⡇⢸⢠⠃⡇    ⡇⢸ ⡇
⣣⢸ ⡇  ⢸  ⢱⡎ ⠇⢸⡎⡰⡇    ⢸⢛⠄⡇
⠛⢸ ⡇  ⡎ ⢀⠎⡇  ⢸⢰⠁⣣    ⡸⡜⡄⡇
⢀⡎ ⠁  ⡇ ⢼ ⢱  ⠎⠘ ⠘   ⡔⡟⡌⡇⠁
⣇⠇    ⠃ ⠸ ⠸        ⠜ ⠇⠃⡇
       .:.:-:..:....:...
   .   .--------::...:.
-:::------::--=--::::::--.
         .............. .
 1h 54m of night          0.718s of red 

⡄⡆⡄⡄         ⢰⣼⣼⣄    ⢀
⣿⣿⣿⣷⡇    ⢀⣄⣄⡀⢸⣿⣿⣿⣷  ⢠⣼⣾⣾⣄
⡿⢿⠿⡿⠗ ⣤⣄ ⣾⣿⣿⡇⢸⠉⡏⡝⠁⢀⡇⠘⡿⢿⠿⡟              .
⡇⢸ ⡇ ⠐⢿⠟ ⡕⢸ ⡇⢸⢠⠃⡇⢰⠿⡷ ⡇⢸ ⡇
⣣⢸ ⡇  ⢸  ⢱⡎ ⠇⢸⡎⡰⡇ ⢇⡇ ⢸⢛⠄⡇
⠛⢸ ⡇  ⡎ ⢀⠎⡇  ⢸⢰⠁⣣ ⣼  ⡸⡜⡄⡇
⢀⡎ ⠁  ⡇ ⢼ ⢱  ⠎⠘ ⠘ ⠏ ⡔⡟⡌⡇⠁
⣇⠇    ⠃ ⠸ ⠸        ⠜ ⠇⠃⡇
        :..:::..:....:...  .
    .   :=----=-::. .:.
:::::---:-:::-=---::::::-:
         ................
 2h 15m of night          0.774s of red 

⡄⡆⡄⡄         ⢰⣼⣼⣄    ⢀
⣿⣿⣿⣷⡇    ⢀⣄⣄⡀⢸⣿⣿⣿⣷  ⢠⣼⣾⣾⣄
⡿⢿⠿⡿⠗ ⣤⣄ ⣾⣿⣿⡇⢸⠉⡏⡝⠁⢀⡇⠘⡿⢿⠿⡟              .
⡇⢸ ⡇ ⠐⢿⠟ ⡕⢸ ⡇⢸⢠⠃⡇⢰⠿⡷ ⡇⢸ ⡇⢰⣴
⣣⢸ ⡇  ⢸  ⢱⡎ ⠇⢸⡎⡰⡇ ⢇⡇ ⢸⢛⠄⡇⢸⠉
⠛⢸ ⡇  ⡎ ⢀⠎⡇  ⢸⢰⠁⣣ ⣼  ⡸⡜⡄⡇⢸
⢀⡎ ⠁  ⡇ ⢼ ⢱  ⠎⠘ ⠘ ⠏ ⡔⡟⡌⡇⠁⢸
⣇⠇    ⠃ ⠸ ⠸        ⠜ ⠇⠃⡇ ⠁
         :..:::.:....::..  .
     .  .-=----=--:. .:.
 -:..:--::-::--=--:-::::--:.
          ...........    .
 2h 37m of night          0.813s of red 

⡄⡆⡄⡄         ⢰⣼⣼⣄    ⢀
⣿⣿⣿⣷⡇    ⢀⣄⣄⡀⢸⣿⣿⣿⣷  ⢠⣼⣾⣾⣄
⡿⢿⠿⡿⠗ ⣤⣄ ⣾⣿⣿⡇⢸⠉⡏⡝⠁⢀⡇⠘⡿⢿⠿⡟              .
⡇⢸ ⡇ ⠐⢿⠟ ⡕⢸ ⡇⢸⢠⠃⡇⢰⠿⡷ ⡇⢸ ⡇⢰⣴ ⣄⡄
⣣⢸ ⡇  ⢸  ⢱⡎ ⠇⢸⡎⡰⡇ ⢇⡇ ⢸⢛⠄⡇⢸⠉ ⡟⠃
⠛⢸ ⡇  ⡎ ⢀⠎⡇  ⢸⢰⠁⣣ ⣼  ⡸⡜⡄⡇⢸  ⡇
⢀⡎ ⠁  ⡇ ⢼ ⢱  ⠎⠘ ⠘ ⠏ ⡔⡟⡌⡇⠁⢸ ⢠⠃
⣇⠇    ⠃ ⠸ ⠸        ⠜ ⠇⠃⡇ ⠁ ⠘
          .:..:-:.:...:::.. .
       ...:==---===--. . ...
   -:...::::-::--=-::-:-:-:-:..   .
            .........     ..
 3h 42m of night          0.851s of red 

⡄⡆⡄⡄         ⢰⣼⣼⣄    ⢀      ⢀
⣿⣿⣿⣷⡇    ⢀⣄⣄⡀⢸⣿⣿⣿⣷  ⢠⣼⣾⣾⣄   ⢸⣾⣾
⡿⢿⠿⡿⠗ ⣤⣄ ⣾⣿⣿⡇⢸⠉⡏⡝⠁⢀⡇⠘⡿⢿⠿⡟    ⠘⢄        .
⡇⢸ ⡇ ⠐⢿⠟ ⡕⢸ ⡇⢸⢠⠃⡇⢰⠿⡷ ⡇⢸ ⡇⢰⣴ ⣄⡄ ⠑⢄
⣣⢸ ⡇  ⢸  ⢱⡎ ⠇⢸⡎⡰⡇ ⢇⡇ ⢸⢛⠄⡇⢸⠉ ⡟⠃   ⢣
⠛⢸ ⡇  ⡎ ⢀⠎⡇  ⢸⢰⠁⣣ ⣼  ⡸⡜⡄⡇⢸  ⡇    ⠘⠅
⢀⡎ ⠁  ⡇ ⢼ ⢱  ⠎⠘ ⠘ ⠏ ⡔⡟⡌⡇⠁⢸ ⢠⠃     ⠁
⣇⠇    ⠃ ⠸ ⠸        ⠜ ⠇⠃⡇ ⠁ ⠼
        . .:::..::::....::....
           .-----===--: ...::
    ::...::::::---=-:::::::--::...
             .........     ...
 4h 28m of night          0.906s of red 

⡄⡆⡄⡄         ⢰⣼⣼⣄    ⢀      ⢀
⣿⣿⣿⣷⡇    ⢀⣄⣄⡀⢸⣿⣿⣿⣷  ⢠⣼⣾⣾⣄   ⢸⣾⣾
⡿⢿⠿⡿⠗ ⣤⣄ ⣾⣿⣿⡇⢸⠉⡏⡝⠁⢀⡇⠘⡿⢿⠿⡟    ⠘⢄        .
⡇⢸ ⡇ ⠐⢿⠟ ⡕⢸ ⡇⢸⢠⠃⡇⢰⠿⡷ ⡇⢸ ⡇⢰⣴ ⣄⡄ ⠑⢄
⣣⢸ ⡇  ⢸  ⢱⡎ ⠇⢸⡎⡰⡇ ⢇⡇ ⢸⢛⠄⡇⢸⠉ ⡟⠃⢰⠄ ⢣
⠛⢸ ⡇  ⡎ ⢀⠎⡇  ⢸⢰⠁⣣ ⣼  ⡸⡜⡄⡇⢸  ⡇ ⠸⡀ ⢘⡅
⢀⡎ ⠁  ⡇ ⢼ ⢱  ⠎⠘ ⠘ ⠏ ⡔⡟⡌⡇⠁⢸ ⢠⠃ ⡠⡇ ⠐⠁
⣇⠇    ⠃ ⠸ ⠸        ⠜ ⠇⠃⡇ ⠁ ⠼ ⠈⠁⠑
           .::::..:-:-::..:..::.
              :----==---:.::::.
      ::.:..:::-----=--:::.::---:::.
               ........      ..
 5h 34m of night          0.942s of red 

⡄⡆⡄⡄         ⢰⣼⣼⣄    ⢀      ⢀   ⣠⣀
⣿⣿⣿⣷⡇    ⢀⣄⣄⡀⢸⣿⣿⣿⣷  ⢠⣼⣾⣾⣄   ⢸⣾⣾ ⣿⣿⣿
⡿⢿⠿⡿⠗ ⣤⣄ ⣾⣿⣿⡇⢸⠉⡏⡝⠁⢀⡇⠘⡿⢿⠿⡟    ⠘⢄ ⠙⠻⡛    .
⡇⢸ ⡇ ⠐⢿⠟ ⡕⢸ ⡇⢸⢠⠃⡇⢰⠿⡷ ⡇⢸ ⡇⢰⣴ ⣄⡄ ⠑⢄ ⠈⠢⡀
⣣⢸ ⡇  ⢸  ⢱⡎ ⠇⢸⡎⡰⡇ ⢇⡇ ⢸⢛⠄⡇⢸⠉ ⡟⠃⢰⠄ ⢣  ⠈⠢⡀
⠛⢸ ⡇  ⡎ ⢀⠎⡇  ⢸⢰⠁⣣ ⣼  ⡸⡜⡄⡇⢸  ⡇ ⠸⡀ ⢘⡅   ⠘⡄
⢀⡎ ⠁  ⡇ ⢼ ⢱  ⠎⠘ ⠘ ⠏ ⡔⡟⡌⡇⠁⢸ ⢠⠃ ⡠⡇ ⠐⠁    ⠑
⣇⠇    ⠃ ⠸ ⠸        ⠜ ⠇⠃⡇ ⠁ ⠼ ⠈⠁⢱
            :::::.:----:..:...::
              .----===---.::.:..
       ::.:.::::-----=--::..::---:::.
             ..........  ... ..
 5h 54m of night          1.016s of red 

⡄⡆⡄⡄         ⢰⣼⣼⣄    ⢀      ⢀   ⣠⣀
⣿⣿⣿⣷⡇    ⢀⣄⣄⡀⢸⣿⣿⣿⣷  ⢠⣼⣾⣾⣄   ⢸⣾⣾ ⣿⣿⣿
⡿⢿⠿⡿⠗ ⣤⣄ ⣾⣿⣿⡇⢸⠉⡏⡝⠁⢀⡇⠘⡿⢿⠿⡟    ⠘⢄ ⠙⠻⡛
⡇⢸ ⡇ ⠐⢿⠟ ⡕⢸ ⡇⢸⢠⠃⡇⢰⠿⡷ ⡇⢸ ⡇⢰⣴ ⣄⡄ ⠑⢄ ⠈⠢⡀
⣣⢸ ⡇  ⢸  ⢱⡎ ⠇⢸⡎⡰⡇ ⢇⡇ ⢸⢛⠄⡇⢸⠉ ⡟⠃⢰⠄ ⢣  ⠈⠢⡀
⠛⢸ ⡇  ⡎ ⢀⠎⡇  ⢸⢰⠁⣣ ⣼  ⡸⡜⡄⡇⢸  ⡇ ⠸⡀ ⢘⡅   ⠘⡄
⢀⡎ ⠁  ⡇ ⢼ ⢱  ⠎⠘ ⠘ ⠏ ⡔⡟⡌⡇⠁⢸ ⢠⠃ ⡠⡇ ⠐⠁    ⠑
⣇⠇    ⠃ ⠸ ⠸        ⠜ ⠇⠃⡇ ⠁ ⠼ ⠈⠁⢱
                      :.::----:::-:..-:.
                     ----==--=--.:  .::
              :------------::::--------:
                 . ........  .....
  One Second of Red, no. 276, 40 by 12
     9h 56m of night, 1.033s of red
