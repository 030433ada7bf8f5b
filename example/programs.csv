code,university,name,field,seats,requires
C01,Capital University,Computer Science,computing,30,physics;chemistry
C02,Capital University,Law,law,25,
C03,Capital University,Clinical Medicine,medicine,20,chemistry;biology
H01,Harbor Tech,Software Engineering,computing,80,physics
H02,Harbor Tech,Artificial Intelligence,computing,30,physics
H03,Harbor Tech,Civil Engineering,engineering,45,physics
L01,Lakeside University,Data Science,computing,40,physics
L02,Lakeside University,Law,law,50,history|politics
L03,Lakeside University,Pharmacy,medicine,35,chemistry|biology
R01,River College,Information Systems,computing,90,
R02,River College,Nursing,medicine,120,chemistry|biology
R03,River College,Primary Teaching,education,100,
