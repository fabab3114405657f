# Smallholder maize in the long rains. The chances are made up, so don't lend on them.

factor rainfall: low normal high
  30% 50% 20%

factor soil: sandy loam clay
  1/3 1/2 1/6

factor moisture given rainfall soil: dry good waterlogged
  low    sandy: 0.95 0.05 0
  low    loam:  0.7  0.3  0
  low    clay:  0.6  0.4  0
  normal sandy: 0.3  0.7  0
  normal loam:  0.05 0.9  0.05
  normal clay:  0.05 0.75 0.2
  high   sandy: 0.05 0.9  0.05
  high   loam:  0    0.7  0.3
  high   clay:  0    0.3  0.7

factor pests given rainfall: few many
  low:    55% 45%
  normal: 75% 25%
  high:   85% 15%

factor leaves given pests: whole chewed
  few:  90% 10%
  many: 15% 85%

factor yield given moisture pests: poor fair good
  dry         few:  55% 35% 10%
  dry         many: 85% 15% 0
  good        few:  5%  30% 65%
  good        many: 35% 45% 20%
  waterlogged few:  45% 40% 15%
  waterlogged many: 75% 20% 5%

ask yield

case nothing known:
case dry year on sand: rainfall=low soil=sandy
case armyworm signs: rainfall=normal leaves=chewed
case muddled form: rainfall=low moisture=waterlogged
