{"sheet":1,"boat":"Jamm","action":{"agreement":{"date":"2026-03-01","agreement":{"fuel":"100%","food":"100%","recovery":"25%","net":"0%","engine":"0%","canoe":"0%","coin":1}}}}
{"sheet":2,"boat":"Jamm","action":{"trip":{"date":"2026-03-02","crew":[{"name":"Moussa","parts":"1"},{"name":"Ibou","parts":"1"}],"fuel":0,"food":0,"other_costs":[],"cash":[],"credit":[{"name":"Awa","amount":6000}]}}}
{"sheet":3,"boat":"Jamm","action":{"trip":{"date":"2026-03-03","crew":[{"name":"Pape","parts":"1"},{"name":"Cheikh","parts":"1"}],"fuel":0,"food":0,"other_costs":[],"cash":[],"credit":[{"name":"Awa","amount":9000}]}}}
{"sheet":4,"boat":"Jamm","action":{"write_off":{"date":"2026-03-10","buyer":"Awa","trip":2}}}
{"sheet":5,"boat":"Jamm","action":{"payment":{"date":"2026-03-05","buyer":"Awa","amount":6000}}}
{"sheet":6,"boat":"Jamm","action":{"trip":{"date":"2026-03-11","crew":[{"name":"Moussa","parts":"1"},{"name":"Sérigne","parts":"1"}],"fuel":0,"food":0,"other_costs":[],"cash":[],"credit":[{"name":"N'Diaye","amount":9000}]}}}
{"sheet":7,"boat":"Jamm","action":{"trip":{"date":"2026-03-12","crew":[{"name":"Serigne","parts":"1"},{"name":"Pape 0.5","parts":"1"}],"fuel":0,"food":0,"other_costs":[],"cash":[],"credit":[{"name":"N’Diaye","amount":8000}]}}}
