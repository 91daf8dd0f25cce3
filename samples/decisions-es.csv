id,span,mark,status,original,translation,reason,decision
"fire-1","3","<b>","weak","In a life-threatening emergency, call Triple Zero (000). Do not call for ⟦road updates⟧.","Llame a Triple Cero (000) en una emergencia que ponga en peligro la vida. No llame para conocer ⟦el estado de las carreteras⟧.","words with no pair leave its edges unsure","ok"
"water-1","1","<b>","weak","Store 10 litres of water for each person. After a flood, ⟦boil tap water⟧ before you drink it.","Guarde 10 litros de agua por persona. Después de una inundación, ⟦hierva el agua del grifo⟧ antes de beberla.","words with no pair leave its edges unsure","ok"
"storm-1","1","<b>","unplaced","⟦Stay indoors⟧ and keep away from windows. Check bom.gov.au for warnings.","⟦Permanezca en el interior⟧ y aléjese de las ventanas. Consulte las alertas en bom.gov.au.","none of its words has a pair","ok"
