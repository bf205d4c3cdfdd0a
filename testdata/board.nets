GND
+5V
CLK
D0
D1
D2
RESET
