#PORTS
1|uplink|1
2|¦¨¥\\\|10
3|·\\|Ä³«Ç|20
4|lab\2|30
