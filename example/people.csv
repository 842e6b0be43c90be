diary,start,end,activity,place,kind,weight
ann,04:00,07:00,sleep,home,worker,1.2
ann,07:00,07:30,eat,home,,
ann,07:30,08:00,bus,,,
ann,08:00,12:00,work,office,,
ann,12:00,12:30,eat,office,,
ann,12:30,17:00,work,office,,
ann,17:00,17:30,bus,,,
ann,17:30,18:10,eat,home,,
ann,18:10,22:30,leisure,home,,
ann,22:30,04:00,sleep,home,,
bo,04:00,07:20,sleep,home,worker,0.8
bo,07:20,07:40,eat,home,,
bo,07:40,08:20,bus,,,
bo,08:20,12:20,work,office,,
bo,12:20,12:50,eat,office,,
bo,12:50,17:00,work,office,,
bo,17:00,17:20,bus,,,
bo,17:20,17:50,shopping,shop,,
bo,17:50,18:00,walk,,,
bo,18:00,18:40,eat,home,,
bo,18:40,23:00,leisure,home,,
bo,23:00,04:00,sleep,home,,
cy,04:00,08:00,sleep,home,retired,2
cy,08:00,08:30,eat,home,,
cy,08:30,11:00,leisure,garden,,
cy,11:00,11:10,walk,,,
cy,11:10,12:00,shopping,shop,,
cy,12:00,12:10,walk,,,
cy,12:10,12:40,eat,garden,,
cy,12:40,18:00,leisure,garden,,
cy,18:00,18:40,eat,home,,
cy,18:40,22:30,leisure,home,,
cy,22:30,04:00,sleep,home,,
dee,04:00,06:30,sleep,home,worker,1.5
dee,08:30,12:00,work,office,,
dee,12:00,12:30,eat,,,
dee,12:30,17:00,work,office,,
dee,17:00,17:30,bus,,,
dee,17:30,19:00,,home,,
dee,19:00,23:00,leisure,home,,
dee,23:00,04:00,sleep,home,,
eli,04:00,07:00,sleep,home,student,0.75
eli,07:00,07:40,eat,home,,
eli,08:00,17:00,work,office,,
eli,18:00,18:40,eat,home,,
eli,18:40,22:30,leisure,home,,
eli,22:30,04:00,sleep,home,,
