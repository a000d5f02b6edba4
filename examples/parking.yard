block 300 gap 30
start 08:00

sea   at ship   empty 4  loaded 3  lift 25  set 20
land  at truck  empty 4  loaded 3  lift 25  set 20

park sea at ship  # by its ladder

move MSKU606  from ship   to 90   due 09:00
move TGHU707  from truck  to 150  due 09:00
