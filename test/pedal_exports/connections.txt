+9V: C3.+ D3.K R2.1 R4.1
GND: BT1.- C3.- D1.K D2.A D4.K J1.SLEEVE J2.SLEEVE R3.2 RV1.3
OUT: J2.TIP RV1.2
net1: BT1.+ D3.A
net2: C1.1 J1.TIP
net3: C1.2 Q1.B R1.1
net4: C2.1 Q1.C R1.2 R2.2
net5: C2.2 D1.A D2.K RV1.1
net6: D4.A R4.2
net7: Q1.E R3.1
