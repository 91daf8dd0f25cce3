id,original,translation
flood-1,"<b>Never drive through floodwater.</b> For help in a flood or storm, call the SES on <a href=""tel:132500"">132 500</a>.","Nunca conduzca por aguas de inundación. Para recibir ayuda en una inundación o tormenta, llame al SES al 132 500."
flood-2,"If you live in <b>Lismore</b>, pack your <a href=""https://example.org/kit"">emergency kit</a> and <b>leave before 6 pm</b>.","Si vive en Lismore, prepare su kit de emergencia y salga antes de las 6 de la tarde."
fire-1,"In a life-threatening emergency, <b>call <a href=""tel:000"">Triple Zero (000)</a></b>. Do not call for <b>road updates</b>.",Llame a Triple Cero (000) en una emergencia que ponga en peligro la vida. No llame para conocer el estado de las carreteras.
water-1,"Store 10 litres of water for each person. After a flood, <b>boil tap water</b> before you drink it.","Guarde 10 litros de agua por persona. Después de una inundación, hierva el agua del grifo antes de beberla."
storm-1,"<b>Stay indoors</b> and keep away from windows. Check <a href=""https://www.bom.gov.au"">bom.gov.au</a> for warnings.",Permanezca en el interior y aléjese de las ventanas. Consulte las alertas en bom.gov.au.
