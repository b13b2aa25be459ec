{"name":"Pair","currency":"AED","smallest_coin":0.250,"methods":[{"name":"GCash","payout_step":0.01,"max_payment":999.750,"bands":[{"from":50.000,"fee":15.000,"fee_percent":0.000,"rate":15.200000}],"promotions":[],"examples":[{"pesos":1000.00,"quote":{"payment":81.000,"fee":15.000,"rate":15.200000,"bonus":0.00,"delivers":1003.20}},{"pesos":5000.00,"quote":{"payment":344.000,"fee":15.000,"rate":15.200000,"bonus":0.00,"delivers":5000.80}},{"pesos":10000.00,"quote":{"payment":673.000,"fee":15.000,"rate":15.200000,"bonus":0.00,"delivers":10001.60}}],"out_of_reach":[20000.00,50000.00]},{"name":"GCash™","payout_step":0.01,"max_payment":3000.000,"bands":[{"from":1000.000,"fee":25.000,"fee_percent":0.000,"rate":15.200000}],"promotions":[],"examples":[{"pesos":1000.00,"quote":{"payment":1000.000,"fee":25.000,"rate":15.200000,"bonus":0.00,"delivers":14820.00}},{"pesos":5000.00,"quote":{"payment":1000.000,"fee":25.000,"rate":15.200000,"bonus":0.00,"delivers":14820.00}},{"pesos":10000.00,"quote":{"payment":1000.000,"fee":25.000,"rate":15.200000,"bonus":0.00,"delivers":14820.00}},{"pesos":20000.00,"quote":{"payment":1341.000,"fee":25.000,"rate":15.200000,"bonus":0.00,"delivers":20003.20}}],"out_of_reach":[50000.00]}]}
