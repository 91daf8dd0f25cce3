id,needs_review,translation
flood-1,no,"<b>لا تقد سيارتك أبداً عبر مياه الفيضانات.</b> للمساعدة في الفيضانات أو العواصف، اتصل بـ SES على الرقم <a href=""tel:132500"">١٣٢ ٥٠٠</a>."
flood-2,no,"إذا كنت تعيش في <b>ليسمور</b>، جهّز <a href=""https://example.org/kit"">حقيبة الطوارئ</a> <b>وغادر قبل الساعة ٦ مساءً</b>."
fire-1,yes,"في حالات الطوارئ التي تهدد الحياة، <b>اتصل <a href=""tel:000"">بثلاثة أصفار (000)</a></b>. لا تتصل <b>للسؤال عن حالة الطرق</b>."
water-1,no,خزّن ١٠ لترات من الماء لكل شخص. بعد الفيضان، <b>اغلِ ماء الصنبور</b> قبل شربه.
storm-1,no,"<b>ابقَ في الداخل</b> وابتعد عن النوافذ. راجع التحذيرات على <a href=""https://www.bom.gov.au"">bom.gov.au</a>."
