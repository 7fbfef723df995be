{"sheet":1,"boat":"Jamm","action":{"agreement":{"date":"2026-03-01","agreement":{"fuel":"100%","food":"100%","recovery":"25%","net":"1/3","engine":"1 part","canoe":"1 part","coin":100}}}}
{"sheet":2,"boat":"Jamm","action":{"trip":{"date":"2026-03-02","crew":[{"name":"Moussa","parts":"2"},{"name":"Ibou","parts":"1"},{"name":"Pape","parts":"1"}],"fuel":10000,"food":0,"other_costs":[],"cash":[{"name":"Fatou","amount":110000}],"credit":[],"away":["Pape"]}}}
{"sheet":3,"boat":"Jamm","action":{"trip":{"date":"2026-03-04","crew":[{"name":"Moussa","parts":"2"},{"name":"Ibou","parts":"1"},{"name":"Cheikh","parts":"1"}],"fuel":12000,"food":0,"other_costs":[],"cash":[{"name":"Fatou","amount":30000}],"credit":[{"name":"Awa","amount":20500}],"away":[]}}}
{"sheet":4,"boat":"Jamm","action":{"payment":{"date":"2026-03-05","buyer":"Awa","amount":20500,"away":[]}}}
{"sheet":5,"boat":"Jamm","action":{"trip":{"date":"2026-03-08","crew":[{"name":"Moussa","parts":"2"},{"name":"Ibou","parts":"1"},{"name":"Cheikh","parts":"1"}],"fuel":10000,"food":0,"other_costs":[],"cash":[{"name":"Fatou","amount":35500}],"credit":[],"away":[]}}}
{"sheet":6,"boat":"Jamm","action":{"trip":{"date":"2026-03-09","crew":[{"name":"Moussa","parts":"2"},{"name":"Ibou","parts":"1"},{"name":"Cheikh","parts":"1"}],"fuel":20000,"food":0,"other_costs":[],"cash":[{"name":"Fatou","amount":5000}],"credit":[],"away":[]}}}
{"sheet":7,"boat":"Ndar","action":{"agreement":{"date":"2026-03-01","agreement":{"fuel":"100%","food":"100%","recovery":"25%","net":"0%","engine":"0%","canoe":"0%","coin":25}}}}
{"sheet":8,"boat":"Ndar","action":{"trip":{"date":"2026-03-02","crew":[{"name":"Modou","parts":"1"},{"name":"Aliou","parts":"1"},{"name":"Omar","parts":"1"}],"fuel":5000,"food":0,"other_costs":[],"cash":[{"name":"Fatou","amount":15000}],"credit":[],"away":[]}}}
