domain provider level 4

association gold service vlan-100
  endpoint 1
  endpoint 2
