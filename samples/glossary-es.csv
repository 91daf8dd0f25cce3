original,translation
never,nunca
do not,no
drive,condu*
floodwater,agua* de inundación
flood*,inundaci*
storm*,tormenta*
help,ayuda
call,llam*
emergency kit,kit de emergencia
emergency,emergencia
pack,prepar*
leave,salga
before,antes
pm,de la tarde
Triple Zero,Triple Cero
road*,carretera*
water,agua
boil,hierva
drink,beb*
litre*,litro*
window*,ventana*
warning*,alerta*
