# Places and magnitudes are approximate.
Big Dipper: 13h47.5m,+49d19m,1.9 13h23.9m,+54d56m,2.2 12h54.0m,+55d58m,1.8 12h15.4m,+57d02m,3.3 11h03.7m,+61d45m,1.8 11h01.9m,+56d23m,2.4 11h53.8m,+53d41m,2.4 12h15.4m,+57d02m
Orion: 5h55.1m,+7d25m,0.5 5h40.7m,-1d56m,1.8 5h47.8m,-9d40m,2.1 5h14.5m,-8d12m,0.1 5h32.0m,-0d18m,2.2 5h25.1m,+6d21m,1.6 5h55.1m,+7d25m / 5h40.7m,-1d56m 5h36.2m,-1d12m,1.7 5h32.0m,-0d18m
Cassiopeia: 0h09.2m,+59d09m,2.3 0h40.5m,+56d32m,2.2 0h56.7m,+60d43m,2.2 1h25.8m,+60d14m,2.7 1h54.4m,+63d40m,3.4
Southern Cross: 12h26.6m,-63d06m,0.8 12h31.1m,-57d07m,1.6 / 12h47.7m,-59d41m,1.3 12h15.1m,-58d45m,2.8
Summer Triangle: 18h37.0m,+38d47m,0.0 20h41.4m,+45d17m,1.3 19h50.8m,+8d52m,0.8 18h37.0m,+38d47m
Great Square: 23h04.7m,+15d13m,2.5 23h03.8m,+28d05m,2.4 0h08.4m,+29d05m,2.1 0h13.3m,+15d11m,2.8 23h04.7m,+15d13m
Lyra: 18h37.0m,+38d47m,0.0 18h44.8m,+37d37m,4.4 18h50.1m,+33d22m,3.5 18h58.9m,+32d41m,3.2 18h54.5m,+36d54m,4.3 18h44.8m,+37d37m
Leo: 9h45.8m,+23d46m,3.0 9h52.7m,+26d01m,3.9 10h16.7m,+23d25m,3.4 10h20.0m,+19d50m,2.1 10h07.3m,+16d46m,3.5 10h08.4m,+11d58m,1.4 11h14.2m,+15d26m,3.3 11h49.1m,+14d34m,2.1 11h14.1m,+20d31m,2.6 10h20.0m,+19d50m
