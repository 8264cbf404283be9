Ä¯.Gorder-2DpaidD3.00X$Þ!Å²F@orderGorder-2ãQú³¹Â²®Gorder-1…ÏWÖ¬Ž¹,ÀæèàÜ ùˆ