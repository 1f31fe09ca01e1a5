Rank,Boat,Sailor,Total,Wednesday 1,Spring Cup,Wednesday 2,Wednesday 3,Lightship Race,Wednesday 4,Wednesday 5,Round the Island,Wednesday 6,Oyster Bank Race,Wednesday 7,Wednesday 8,Regatta 1,Regatta 2,Regatta 3,Regatta Final,Wednesday 9,Wednesday 10,Two Rivers Race,Commodore's Cup
"1","Firecrest","Imogen Hale","58.47","1","2","10 DNC","3","4","2","1","3","6 DNC","3","9 DNC","1","2","[11 RET]","2","5","8 DNC","1","9 DNC","1"
"2","Patience","Walter Okafor","80.30","2","5","4","1.5","2","1","3","4","3.92 DUTY","2","4","4","5","[8]","5","8","3","6","2","5"
"3","Long Shot","Marit Lund","82.43","5","1","3","6","1","6","4","2","6 DNC","10 RET","5","3","[6]","4","6","7","8 DNC","4.24 DUTY","1","2"
"4","Halcyon","Dev Amari","103.55","6","3.5","8","4","9","7","5.55 DUTY","5","3","4","2","8","8","7","[9]","6","2","5","3","6"
"5","Sea Pink","Cora Whitlock","104.87","3","7","1","4.83 DUTY","5","3","2","8 DNC","1","6","6","5","7","6","[8]","9","1","2","7","8"
"6","Tern Again","Owen Pryce","107.64","7","6","6.17 DUTY","8","7","8","7","6","4","6.17 DUTY","3","6","[9]","9","7","4","4","4","5","7"
"NQ","Jackdaw","Theo Brandt","55.43","4","3.5","5.5","1.5","6","4","6","8 DNC","6 DNC","5","9 DNC","3.57 DUTY","1","[2.5]","1","1","5","9 DNC","4","11 DNC"
"NQ","Marigold","Priya Nair","59.38","3.43 DUTY","8","2","5","8","3.43 DUTY","5","8 DNC","6 DNC","1","1","2","[3]","1","3","3","3.43 DUTY","3","9 DNC","3"
"NQ","Black Swan","Lena Voss","78.77","9 DNC","10 DNC","5.5","10 DNC","3","5","10 DNC","1","2","7","8 RET","10 DNC","[4]","2.5","4","2","8 DNC","9 DNC","9 DNC","4"
"NQ","Dabchick","Sam Ferreira","142.54","9 DNC","10 DNC","7","7","11 DNC","9","9 RET","8 DNC","6 DNC","8","7.69 DUTY","7","[10]","5","10","11 DNC","6","7","6","9"
