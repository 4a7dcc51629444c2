# Two subnets and a router. Words with spaces go in double quotes.
title "Branch office"
task "Staff on pc1 and pc2 can't open http://intranet.example. Find and repair every fault."

device pc1 pc
device pc2 pc
device sw1 switch
device r1 router
device web server

port pc1:eth0
port pc2:eth0
port sw1:p1
port sw1:p2
port sw1:p3
port sw1:p8
port r1:lan
port r1:dmz
port web:eth0

cable pc1:eth0 sw1:p1
cable pc2:eth0 sw1:p2
cable r1:lan sw1:p8
cable r1:dmz web:eth0

setting pc1 dns 10.0.2.10
setting pc1 gateway 10.0.1.1
setting pc1:eth0 address 10.0.1.11/24
setting pc2 dns 10.0.2.10
setting pc2 gateway 10.0.1.1
setting pc2:eth0 address 10.0.1.12/24
setting r1 forwarding on
setting r1:dmz address 10.0.2.1/24
setting r1:lan address 10.0.1.1/24
setting sw1:p1 vlan 10
setting sw1:p2 vlan 10
setting sw1:p3 vlan 99
setting sw1:p8 vlan 10
setting web gateway 10.0.2.1
setting web:eth0 address 10.0.2.10/24

hint "Work upward: cables, then VLANs, then addresses, then names."
answer "When all is well, both PCs reach 10.0.2.10 in two hops, through 10.0.1.1."

fault loose-cable 1
  unplug r1:dmz web:eth0
  answer "The server is unplugged. Join web:eth0 to r1:dmz."

fault wrong-gateway 2
  set pc1 gateway 10.0.1.254
  answer "No router has pc1's gateway address. Set it to 10.0.1.1."

fault no-dns 2
  unset pc2 dns
  hint "Does the site open by its address?"
  answer "pc2 has no name server. Set it to 10.0.2.10."

fault wrong-socket 3
  unplug pc2:eth0 sw1:p2
  plug pc2:eth0 sw1:p3
  avoid wrong-vlan
  answer "pc2 is in a socket on the parking VLAN. Move it back to sw1:p2."

fault wrong-vlan 3
  set sw1:p8 vlan 20
  hint "Compare the switch's ports with each other."
  answer "The uplink is in the wrong VLAN. Put sw1:p8 in VLAN 10."

fault narrow-mask 4
  set r1:lan address 10.0.1.1/29
  avoid wrong-gateway
  answer "The router's subnet ends at 10.0.1.7, so it can't reply to the PCs. Make it a /24."
