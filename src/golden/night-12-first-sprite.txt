⢀⣸⣸⣸⢀                .
⣿⣿⣿⣿⣿                   .
⢻⠛⡟⢻⠛⠁
⢸ ⢸⢸
⢹ ⡜⠘⡄
⢸.⡇ ⢱
 ⠻
 ⠈
  .:...........:::::...
    .:----:::--:....
:...:--::-:::---:::::--:.
     ..................
 0h 21m of night          0.146s of red 

