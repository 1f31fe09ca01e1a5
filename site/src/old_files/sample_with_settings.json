{"name":"Gull Reach Yacht Club, 2026 (a sample)","boats":[{"id":0,"name":"Firecrest","sailor":"Imogen Hale","handicap":1.042,"color":0},{"id":1,"name":"Patience","sailor":"Walter Okafor","handicap":0.874,"color":1},{"id":2,"name":"Long Shot","sailor":"Marit Lund","handicap":1.008,"color":2},{"id":3,"name":"Jackdaw","sailor":"Theo Brandt","handicap":0.985,"color":3},{"id":4,"name":"Marigold","sailor":"Priya Nair","handicap":0.921,"color":4},{"id":5,"name":"Sea Pink","sailor":"Cora Whitlock","handicap":0.896,"color":5},{"id":6,"name":"Halcyon","sailor":"Dev Amari","handicap":0.957,"color":6},{"id":7,"name":"Tern Again","sailor":"Owen Pryce","handicap":0.843,"color":7},{"id":8,"name":"Black Swan","sailor":"Lena Voss","handicap":1.096,"color":8},{"id":9,"name":"Dabchick","sailor":"Sam Ferreira","handicap":0.812,"color":9}],"races":[{"id":10,"name":"Wednesday 1","date":"2026-04-22","kind":"evening","is_compulsory":false,"start":66600,"entries":[[0,{"finished":3165}],[1,{"finished":3868}],[2,{"finished":3420}],[3,{"finished":3450}],[4,"on_duty"],[5,{"finished":3785}],[6,{"finished":3676}],[7,{"finished":4193}],[8,"absent"],[9,"absent"]]},{"id":11,"name":"Spring Cup","date":"2026-05-02","kind":"weekend","is_compulsory":false,"start":36000,"entries":[[0,{"finished":14726}],[1,{"finished":17896}],[2,{"finished":14961}],[3,{"finished":15850}],[4,{"finished":17809}],[5,{"finished":18068}],[6,{"finished":16313}],[7,{"finished":19143}],[8,"absent"],[9,"absent"]]},{"id":12,"name":"Wednesday 2","date":"2026-05-06","kind":"evening","is_compulsory":false,"start":66600,"entries":[[0,"absent"],[1,{"finished":3938}],[2,{"finished":3399}],[3,{"finished":3499}],[4,{"finished":3669}],[5,{"finished":3727}],[6,{"finished":3709}],[7,"on_duty"],[8,{"finished":3145}],[9,{"finished":4308}]]},{"id":13,"name":"Wednesday 3","date":"2026-05-20","kind":"evening","is_compulsory":false,"start":66600,"entries":[[0,{"finished":3647}],[1,{"finished":4237}],[2,{"finished":3881}],[3,{"finished":3759}],[4,{"finished":4212}],[5,"on_duty"],[6,{"finished":4044}],[7,{"finished":4715}],[8,"absent"],[9,{"finished":4879}]]},{"id":14,"name":"Lightship Race","date":"2026-05-30","kind":"weekend","is_compulsory":false,"start":36000,"entries":[[0,{"finished":13023}],[1,{"finished":15313}],[2,{"finished":13053}],[3,{"finished":14019}],[4,{"finished":15096}],[5,{"finished":15326}],[6,{"finished":14644}],[7,{"finished":16488}],[8,{"finished":12363}],[9,"absent"]]},{"id":15,"name":"Wednesday 4","date":"2026-06-03","kind":"evening","is_compulsory":false,"start":66600,"entries":[[0,{"finished":2778}],[1,{"finished":3292}],[2,{"finished":2997}],[3,{"finished":2990}],[4,"on_duty"],[5,{"finished":3258}],[6,{"finished":3165}],[7,{"finished":3646}],[8,{"finished":2732}],[9,{"finished":3795}]]},{"id":16,"name":"Wednesday 5","date":"2026-06-17","kind":"evening","is_compulsory":false,"start":66600,"entries":[[0,{"finished":3539}],[1,{"finished":4392}],[2,{"finished":3919}],[3,{"finished":4033}],[4,{"finished":4293}],[5,{"finished":4251}],[6,"on_duty"],[7,{"finished":4760}],[8,"absent"],[9,"retired"]]},{"id":17,"name":"Round the Island","date":"2026-06-20","kind":"weekend","is_compulsory":true,"start":36000,"entries":[[0,{"finished":24112}],[1,{"finished":28867}],[2,{"finished":24735}],[3,"absent"],[4,"absent"],[5,"absent"],[6,{"finished":26515}],[7,{"finished":30633}],[8,{"finished":22339}],[9,"absent"]]},{"id":18,"name":"Wednesday 6","date":"2026-07-01","kind":"evening","is_compulsory":false,"start":66600,"entries":[[0,"absent"],[1,"on_duty"],[2,"absent"],[3,"absent"],[4,"absent"],[5,{"finished":3242}],[6,{"finished":3105}],[7,{"finished":3595}],[8,{"finished":2658}],[9,"absent"]]},{"id":19,"name":"Oyster Bank Race","date":"2026-07-11","kind":"weekend","is_compulsory":false,"start":36000,"entries":[[0,{"finished":15443}],[1,{"finished":18158}],[2,"retired"],[3,{"finished":16474}],[4,{"finished":17020}],[5,{"finished":18186}],[6,{"finished":16819}],[7,"on_duty"],[8,{"finished":14883}],[9,{"finished":21066}]]},{"id":20,"name":"Wednesday 7","date":"2026-07-15","kind":"evening","is_compulsory":false,"start":66600,"entries":[[0,"absent"],[1,{"finished":3979}],[2,{"finished":3462}],[3,"absent"],[4,{"finished":3649}],[5,{"finished":3913}],[6,{"finished":3611}],[7,{"finished":4110}],[8,"retired"],[9,"on_duty"]]},{"id":21,"name":"Wednesday 8","date":"2026-07-29","kind":"evening","is_compulsory":false,"start":66600,"entries":[[0,{"finished":3235}],[1,{"finished":4099}],[2,{"finished":3507}],[3,"on_duty"],[4,{"finished":3807}],[5,{"finished":4005}],[6,{"finished":3858}],[7,{"finished":4343}],[8,"absent"],[9,{"finished":4518}]]},{"id":22,"name":"Regatta 1","date":"2026-08-07","kind":"regatta","is_compulsory":false,"start":39600,"entries":[[0,{"finished":5713}],[1,{"finished":6918}],[2,{"finished":6001}],[3,{"finished":5969}],[4,{"finished":6515}],[5,{"finished":6815}],[6,{"finished":6434}],[7,{"finished":7437}],[8,{"finished":5508}],[9,{"finished":7729}]]},{"id":23,"name":"Regatta 2","date":"2026-08-08","kind":"regatta","is_compulsory":false,"start":39600,"entries":[[0,"retired"],[1,{"finished":7701}],[2,{"finished":6420}],[3,{"finished":6442}],[4,{"finished":6839}],[5,{"finished":7417}],[6,{"finished":6958}],[7,{"finished":7987}],[8,{"finished":5789}],[9,{"finished":8181}]]},{"id":24,"name":"Regatta 3","date":"2026-08-08","kind":"regatta","is_compulsory":false,"start":52200,"entries":[[0,{"finished":5547}],[1,{"finished":6769}],[2,{"finished":5927}],[3,{"finished":5752}],[4,{"finished":6346}],[5,{"finished":6821}],[6,{"finished":6394}],[7,{"finished":7191}],[8,{"finished":5381}],[9,{"finished":7537}]]},{"id":25,"name":"Regatta Final","date":"2026-08-09","kind":"regatta","is_compulsory":true,"start":39600,"entries":[[0,{"finished":4656}],[1,{"finished":5673}],[2,{"finished":4901}],[3,{"finished":4745}],[4,{"finished":5239}],[5,{"finished":5699}],[6,{"finished":5140}],[7,{"finished":5737}],[8,{"finished":4401}],[9,"absent"]]},{"id":26,"name":"Wednesday 9","date":"2026-08-12","kind":"evening","is_compulsory":false,"start":66600,"entries":[[0,"absent"],[1,{"finished":3250}],[2,"absent"],[3,{"finished":2915}],[4,"on_duty"],[5,{"finished":3076}],[6,{"finished":2960}],[7,{"finished":3371}],[8,"absent"],[9,{"finished":3611}]]},{"id":27,"name":"Wednesday 10","date":"2026-08-26","kind":"evening","is_compulsory":false,"start":66600,"entries":[[0,{"finished":2822}],[1,{"finished":3714}],[2,"on_duty"],[3,"absent"],[4,{"finished":3447}],[5,{"finished":3423}],[6,{"finished":3347}],[7,{"finished":3773}],[8,"absent"],[9,{"finished":4008}]]},{"id":28,"name":"Two Rivers Race","date":"2026-09-05","kind":"weekend","is_compulsory":false,"start":36000,"entries":[[0,"absent"],[1,{"finished":16117}],[2,{"finished":13732}],[3,{"finished":14363}],[4,"absent"],[5,{"finished":16547}],[6,{"finished":14758}],[7,{"finished":17108}],[8,"absent"],[9,{"finished":17880}]]},{"id":29,"name":"Commodore's Cup","date":"2026-09-26","kind":"weekend","is_compulsory":false,"start":36000,"entries":[[0,{"finished":15013}],[1,{"finished":18789}],[2,{"finished":15759}],[3,"absent"],[4,{"finished":17306}],[5,{"finished":18431}],[6,{"finished":17232}],[7,{"finished":19569}],[8,{"finished":14837}],[9,{"finished":20796}]]}],"proposals":[{"id":30,"name":"This year's rules","rules":{"shares":{"evening":50,"weekend":30,"regatta":20},"discards":2,"races_to_qualify":0,"duties_qualify":true,"absence_cost":"fleet_plus_one","may_discard_absences":true}},{"id":31,"name":"Forgive the absences","rules":{"shares":{"evening":50,"weekend":30,"regatta":20},"discards":6,"races_to_qualify":0,"duties_qualify":true,"absence_cost":"fleet_plus_one","may_discard_absences":true}},{"id":32,"name":"Long races first","rules":{"shares":{"evening":15,"weekend":70,"regatta":15},"discards":2,"races_to_qualify":0,"duties_qualify":true,"absence_cost":"fleet_plus_one","may_discard_absences":true}},{"id":33,"name":"Regatta showdown","rules":{"shares":{"evening":20,"weekend":20,"regatta":60},"discards":1,"races_to_qualify":0,"duties_qualify":true,"absence_cost":"fleet_plus_one","may_discard_absences":true}},{"id":34,"name":"Sail to win","rules":{"shares":{"evening":20,"weekend":20,"regatta":60},"discards":1,"races_to_qualify":15,"duties_qualify":false,"absence_cost":"starters_plus_two","may_discard_absences":false}}]}