diary,start,end,activity,place
ann,04:00,07:00,sleep,
ann,07:00,07:30,eat,home
ann,07:30,08:00,bus,
ann,08:00,17:00,work,office
ann,17:00,17:30,bus,
ann,17:30,18:00,eat,home
ann,18:00,22:30,tv,home
ann,22:30,04:00,sleep,
bo,04:00,08:00,sleep,
bo,08:00,08:30,eat,home
bo,08:30,19:00,tv,home
bo,19:00,19:20,bus,
bo,19:20,23:00,tv,friend
bo,23:00,04:00,sleep,friend
cy,04:00,06:30,sleep,
cy,08:00,17:00,work,office
cy,17:00,17:30,bus,
cy,17:30,22:00,tv,home
cy,22:00,04:00,sleep,
