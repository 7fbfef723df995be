{"sheet":1,"boat":"Jamm","action":{"agreement":{"date":"2026-03-01","agreement":{"fuel":"100%","food":"100%","recovery":"25%","net":"1/3","engine":"1 part","canoe":"0%","coin":100}}}}
{"sheet":2,"boat":"Jamm","action":{"trip":{"date":"2026-03-02","crew":[{"name":"Moussa","parts":"2"},{"name":"Ibou","parts":"1"},{"name":"Pape","parts":"1"}],"fuel":10000,"food":0,"other_costs":[],"cash":[{"name":"Fatou","amount":25000}],"credit":[{"name":"Awa","amount":20500}]}}}
