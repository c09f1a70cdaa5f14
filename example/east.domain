# The eastern operator's part of the provider's network.
domain east level 2

association gold service vlan-100 inside provider
  endpoint 1
  endpoint 2
