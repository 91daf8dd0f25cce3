id,original,translation
flood-1,"<b>Never drive through floodwater.</b> For help in a flood or storm, call the SES on <a href=""tel:132500"">132 500</a>.",切勿驾车穿越洪水。如在洪水或暴风雨中需要帮助，请拨打132500联系SES。
flood-2,"If you live in <b>Lismore</b>, pack your <a href=""https://example.org/kit"">emergency kit</a> and <b>leave before 6 pm</b>.",如果您住在利斯莫尔，请收拾好应急包，并在下午6点之前离开。
fire-1,"In a life-threatening emergency, <b>call <a href=""tel:000"">Triple Zero (000)</a></b>. Do not call for <b>road updates</b>.",遇到危及生命的紧急情况，请拨打三个零（000）。请勿来电查询路况。
water-1,"Store 10 litres of water for each person. After a flood, <b>boil tap water</b> before you drink it.",为每人储备10升水。洪水过后，饮用前请将自来水煮沸。
storm-1,"<b>Stay indoors</b> and keep away from windows. Check <a href=""https://www.bom.gov.au"">bom.gov.au</a> for warnings.",留在室内，远离窗户。请访问bom.gov.au查看警报。
