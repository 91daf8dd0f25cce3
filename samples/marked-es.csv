id,needs_review,translation
flood-1,no,"<b>Nunca conduzca por aguas de inundación.</b> Para recibir ayuda en una inundación o tormenta, llame al SES al <a href=""tel:132500"">132 500</a>."
flood-2,no,"Si vive en <b>Lismore</b>, prepare su <a href=""https://example.org/kit"">kit de emergencia</a> y <b>salga antes de las 6 de la tarde</b>."
fire-1,yes,"<b>Llame a <a href=""tel:000"">Triple Cero (000)</a></b> en una emergencia que ponga en peligro la vida. No llame para conocer el estado de las <b>carreteras</b>."
water-1,yes,"Guarde 10 litros de agua por persona. Después de una inundación, <b>hierva el agua del grifo</b> antes de beberla."
storm-1,yes,"Permanezca en el interior y aléjese de las ventanas. Consulte las alertas en <a href=""https://www.bom.gov.au"">bom.gov.au</a>."
