Rank,Boat,Sailor,Total,Wednesday 1,Spring Cup,Wednesday 2,Wednesday 3,Lightship Race,Wednesday 4,Wednesday 5,Round the Island,Wednesday 6,Oyster Bank Race,Wednesday 7,Wednesday 8,Regatta 1,Regatta 2,Regatta 3,Regatta Final,Wednesday 9,Wednesday 10,Two Rivers Race,Commodore's Cup
"1","Jackdaw","Theo Brandt","61.03","4","3.5","5.5","1.5","6","4","6","11 DNC","11 DNC","5","11 DNC","3.57 DUTY","1","[2.5]","1","1","5","11 DNC","4","11 DNC"
"2","Firecrest","Imogen Hale","64.20","1","2","11 DNC","3","4","2","1","3","11 DNC","3","11 DNC","1","2","[11 RET]","2","5","11 DNC","1","11 DNC","1"
"3","Marigold","Priya Nair","64.71","3.43 DUTY","8","2","5","8","3.43 DUTY","5","11 DNC","11 DNC","1","1","2","[3]","1","3","3","3.43 DUTY","3","11 DNC","3"
"4","Patience","Walter Okafor","80.30","2","5","4","1.5","2","1","3","4","3.92 DUTY","2","4","4","5","[8]","5","8","3","6","2","5"
"5","Black Swan","Lena Voss","84.77","11 DNC","11 DNC","5.5","11 DNC","3","5","11 DNC","1","2","7","8 RET","11 DNC","[4]","2.5","4","2","11 DNC","11 DNC","11 DNC","4"
"6","Long Shot","Marit Lund","85.63","5","1","3","6","1","6","4","2","11 DNC","10 RET","5","3","[6]","4","6","7","11 DNC","4.24 DUTY","1","2"
"7","Halcyon","Dev Amari","103.55","6","3.5","8","4","9","7","5.55 DUTY","5","3","4","2","8","8","7","[9]","6","2","5","3","6"
"8","Sea Pink","Cora Whitlock","106.87","3","7","1","4.83 DUTY","5","3","2","11 DNC","1","6","6","5","7","6","[8]","9","1","2","7","8"
"9","Tern Again","Owen Pryce","107.64","7","6","6.17 DUTY","8","7","8","7","6","4","6.17 DUTY","3","6","[9]","9","7","4","4","4","5","7"
"10","Dabchick","Sam Ferreira","148.01","11 DNC","11 DNC","7","7","11 DNC","9","9 RET","11 DNC","11 DNC","8","7.69 DUTY","7","[10]","5","10","11 DNC","6","7","6","9"
