original,translation
never,أبدا
do not,لا
drive,تقد
floodwater,مياه الفيضان*
flood*,*فيضان*
storm*,*عواصف
help,*مساعدة
call,*تصل
emergency kit,حقيبة الطوارئ
emergency,*طوارئ
pack,جهز
leave,*غادر
before,قبل
pm,مساء
Lismore,ليسمور
Triple Zero,*ثلاثة أصفار
road*,*طرق
water,*ماء
tap,*صنبور
boil,اغل
drink,شرب*
litre*,لتر*
stay,ابق
indoors,في الداخل
window*,*نوافذ
warning*,*تحذير*
