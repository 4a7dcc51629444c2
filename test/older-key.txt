Key to "Branch office". Keep it from students.
Master's SHA-256: 224efef1d3a75e04a0eed4df8349f2f2b043a13de9ab9a22b1b966b847697674
Seed: autumn
Points: 5
Answer: "When all is well, both PCs reach 10.0.2.10 in two hops, through 10.0.1.1."

ann.lab
  SHA-256: 727a875686d9ded4ad1536028668b36ec3966474378ba01f74df04ba5f476457
  Fault wrong-gateway, 2 points
    Setting pc1 gateway is 10.0.1.254, and should be 10.0.1.1
    Answer: "No router has pc1's gateway address. Set it to 10.0.1.1."
  Fault wrong-socket, 3 points
    The cable from pc2:eth0 to sw1:p2 is missing
    The cable from pc2:eth0 to sw1:p3 shouldn't be there
    Answer: "pc2 is in a socket on the parking VLAN. Move it back to sw1:p2."

bo.lab
  SHA-256: 918403061393b1ed52cf1dcb128c52e3aba67bffa8c467400e29feb412f8939b
  Fault no-dns, 2 points
    Setting pc2 dns is unset, and should be 10.0.2.10
    Answer: "pc2 has no name server. Set it to 10.0.2.10."
  Fault wrong-socket, 3 points
    The cable from pc2:eth0 to sw1:p2 is missing
    The cable from pc2:eth0 to sw1:p3 shouldn't be there
    Answer: "pc2 is in a socket on the parking VLAN. Move it back to sw1:p2."

carla.lab
  SHA-256: b79cd9990898864304ce68aa0d63671017ccb4a58721b6d857a531c4fa4c296b
  Fault loose-cable, 1 point
    The cable from r1:dmz to web:eth0 is missing
    Answer: "The server is unplugged. Join web:eth0 to r1:dmz."
  Fault no-dns, 2 points
    Setting pc2 dns is unset, and should be 10.0.2.10
    Answer: "pc2 has no name server. Set it to 10.0.2.10."
  Fault wrong-gateway, 2 points
    Setting pc1 gateway is 10.0.1.254, and should be 10.0.1.1
    Answer: "No router has pc1's gateway address. Set it to 10.0.1.1."

dev.lab
  SHA-256: b960c320c85bf0780f28660750bedb31531715a54325beee9c3e5134b0059c21
  Fault wrong-vlan, 3 points
    Setting sw1:p8 vlan is 20, and should be 10
    Answer: "The uplink is in the wrong VLAN. Put sw1:p8 in VLAN 10."
  Fault no-dns, 2 points
    Setting pc2 dns is unset, and should be 10.0.2.10
    Answer: "pc2 has no name server. Set it to 10.0.2.10."

eve.lab
  SHA-256: 9c643d2c530773cfbe5b92d06607db973c487054cf71ebb6afdb88defdc9a39f
  Fault narrow-mask, 4 points
    Setting r1:lan address is 10.0.1.1/29, and should be 10.0.1.1/24
    Answer: "The router's subnet ends at 10.0.1.7, so it can't reply to the PCs. Make it a /24."
  Fault loose-cable, 1 point
    The cable from r1:dmz to web:eth0 is missing
    Answer: "The server is unplugged. Join web:eth0 to r1:dmz."

Lee, Fay.lab
  SHA-256: b79cd9990898864304ce68aa0d63671017ccb4a58721b6d857a531c4fa4c296b
  Fault loose-cable, 1 point
    The cable from r1:dmz to web:eth0 is missing
    Answer: "The server is unplugged. Join web:eth0 to r1:dmz."
  Fault wrong-gateway, 2 points
    Setting pc1 gateway is 10.0.1.254, and should be 10.0.1.1
    Answer: "No router has pc1's gateway address. Set it to 10.0.1.1."
  Fault no-dns, 2 points
    Setting pc2 dns is unset, and should be 10.0.2.10
    Answer: "pc2 has no name server. Set it to 10.0.2.10."
