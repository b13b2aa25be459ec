{"name":"Dubai standard","currency":"AED","smallest_coin":5.000,"methods":[{"name":"Cash pickup","payout_step":1.00,"max_payment":3000.000,"bands":[{"from":50.000,"fee":15.000,"fee_percent":0.000,"rate":15.200000},{"from":1000.000,"fee":25.000,"fee_percent":0.000,"rate":15.300000}],"promotions":[{"name":"Pasalubong","from":500.000,"fee_off":0.000,"extra_rate":0.000000,"bonus":100.00}],"examples":[{"pesos":1000.00,"quote":{"payment":85.000,"fee":15.000,"rate":15.200000,"bonus":0.00,"delivers":1064.00}},{"pesos":5000.00,"quote":{"payment":345.000,"fee":15.000,"rate":15.200000,"bonus":0.00,"delivers":5016.00}},{"pesos":10000.00,"quote":{"payment":670.000,"fee":15.000,"rate":15.200000,"bonus":100.00,"delivers":10056.00,"promotion":"Pasalubong"}},{"pesos":20000.00,"quote":{"payment":1330.000,"fee":25.000,"rate":15.300000,"bonus":100.00,"delivers":20066.00,"promotion":"Pasalubong"}}],"out_of_reach":[50000.00]},{"name":"Bank deposit","payout_step":0.01,"max_payment":35000.000,"bands":[{"from":50.000,"fee":5.000,"fee_percent":1.000,"rate":15.250000},{"from":2000.000,"fee":25.000,"fee_percent":0.000,"rate":15.350000}],"promotions":[],"examples":[{"pesos":1000.00,"quote":{"payment":75.000,"fee":5.000,"rate":15.250000,"bonus":0.00,"delivers":1067.50}},{"pesos":5000.00,"quote":{"payment":335.000,"fee":5.000,"rate":15.250000,"bonus":0.00,"delivers":5032.50}},{"pesos":10000.00,"quote":{"payment":670.000,"fee":10.000,"rate":15.250000,"bonus":0.00,"delivers":10065.00}},{"pesos":20000.00,"quote":{"payment":1330.000,"fee":15.000,"rate":15.250000,"bonus":0.00,"delivers":20053.75}},{"pesos":50000.00,"quote":{"payment":3285.000,"fee":25.000,"rate":15.350000,"bonus":0.00,"delivers":50041.00}}],"out_of_reach":[]}]}
