-*μXώe¦οϊGι«#__<^όχ!0¶KI\>δAc