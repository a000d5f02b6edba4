block 300 gap 30
start 08:00

sea   at ship   empty 4  loaded 3  lift 25  set 20
land  at truck  empty 4  loaded 3  lift 25  set 20

space H1 at 140
space H2 at 170

move MSKU101  from ship  to truck  due 08:04     # needs both cranes
move TGHU202  from 120   to truck  due 08:03
move CMAU303  from 190   to ship   due 08:05
