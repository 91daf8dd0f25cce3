original,translation
never,切勿
do not,请勿
drive,驾车
floodwater,洪水
flood*,洪水
storm*,暴风雨
help,帮助
call,拨打
call,来电
emergency kit,应急包
emergency,紧急情况
pack,收拾
leave,离开
before,之前
before,前
pm,下午
Lismore,利斯莫尔
Triple Zero,三个零
road*,路
water,水
tap water,自来水
boil,煮沸
drink,饮用
litre*,升
indoors,室内
window*,窗户
warning*,警报
