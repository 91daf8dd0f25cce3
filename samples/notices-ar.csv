id,original,translation
flood-1,"<b>Never drive through floodwater.</b> For help in a flood or storm, call the SES on <a href=""tel:132500"">132 500</a>.",لا تقد سيارتك أبداً عبر مياه الفيضانات. للمساعدة في الفيضانات أو العواصف، اتصل بـ SES على الرقم ١٣٢ ٥٠٠.
flood-2,"If you live in <b>Lismore</b>, pack your <a href=""https://example.org/kit"">emergency kit</a> and <b>leave before 6 pm</b>.",إذا كنت تعيش في ليسمور، جهّز حقيبة الطوارئ وغادر قبل الساعة ٦ مساءً.
fire-1,"In a life-threatening emergency, <b>call <a href=""tel:000"">Triple Zero (000)</a></b>. Do not call for <b>road updates</b>.",في حالات الطوارئ التي تهدد الحياة، اتصل بثلاثة أصفار (000). لا تتصل للسؤال عن حالة الطرق.
water-1,"Store 10 litres of water for each person. After a flood, <b>boil tap water</b> before you drink it.",خزّن ١٠ لترات من الماء لكل شخص. بعد الفيضان، اغلِ ماء الصنبور قبل شربه.
storm-1,"<b>Stay indoors</b> and keep away from windows. Check <a href=""https://www.bom.gov.au"">bom.gov.au</a> for warnings.",ابقَ في الداخل وابتعد عن النوافذ. راجع التحذيرات على bom.gov.au.
