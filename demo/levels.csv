level,ceiling,deadline,credit_needed
starter,30000,6h,0
steady,80000,12h,50000
trusted,200000,24h,250000
