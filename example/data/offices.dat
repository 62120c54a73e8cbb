Chair|1
Bugler|
