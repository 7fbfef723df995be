{"sheet":1,"boat":"Jamm","action":{"agreement":{"date":"2026-03-01","agreement":{"fuel":"100%","food":"100%","recovery":"25%","net":"0%","engine":"0%","canoe":"0%","coin":1,"advances":"10%"}}}}
{"sheet":2,"boat":"Jamm","action":{"trip":{"date":"2026-03-02","crew":[{"name":"Ibou","parts":"1"}],"fuel":0,"food":0,"other_costs":[],"cash":[],"credit":[{"name":"Awa","amount":6000}],"away":[]}}}
{"sheet":3,"boat":"Jamm","action":{"write_off":{"date":"2026-03-03","buyer":"Awa","trip":2}}}
{"sheet":4,"boat":"Jamm","action":{"trip":{"date":"2026-03-04","crew":[{"name":"Pape","parts":"1"}],"fuel":0,"food":0,"other_costs":[],"cash":[],"credit":[{"name":"Awa","amount":9000}],"away":[]}}}
{"sheet":5,"boat":"Jamm","action":{"payment":{"date":"2026-03-04","buyer":"Awa","amount":6000,"away":[]}}}
{"sheet":6,"boat":"Jamm","action":{"agreement":{"date":"2026-03-05","agreement":{"fuel":"100%","food":"100%","recovery":"30%","net":"0%","engine":"0%","canoe":"0%","coin":1}}}}
{"sheet":7,"boat":"Jamm","action":{"advance":{"date":"2026-03-04","fisher":"Ibou","amount":8000}}}
{"sheet":8,"boat":"Jamm","action":{"repayment":{"date":"2026-03-05","fisher":"Ibou","amount":5000}}}
{"sheet":9,"boat":"Jamm","action":{"cancel":8}}
