Quantity,Part,Value,Names
1,Battery,9V,BT1
2,Capacitor,100n,C1 C2
1,Electrolytic capacitor,47µ,C3
1,Diode,1N4148,D1
1,Diode,1N34A,D2
1,Diode,1N5817,D3
1,LED,Red,D4
1,Jack,In,J1
1,Jack,Out,J2
1,NPN transistor,2N3904,Q1
1,Resistor,2M2,R1
1,Resistor,47k,R2
1,Resistor,470,R3
1,Resistor,4k7,R4
1,Potentiometer,100kA,RV1
