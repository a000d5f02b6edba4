block 300 gap 30
start 08:00

sea   at ship   empty 4  loaded 3  lift 25  set 20
land  at truck  empty 4  loaded 3  lift 25  set 20

move MSKU404  from truck ready 08:10  to 210                due 08:15  # a truck brings it
move TGHU505  from 240                to truck ready 08:20  due 08:20  # a truck collects it
