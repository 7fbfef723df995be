{"sheet":1,"boat":"Jamm","action":{"agreement":{"date":"2026-03-01","agreement":{"fuel":"100%","food":"50%","recovery":"25%","net":"20%","engine":"1 part","canoe":"0%","coin":25,"advances":"10%"}}}}
{"sheet":2,"boat":"Jamm","action":{"trip":{"date":"2026-03-02","crew":[{"name":"Moussa","parts":"2"},{"name":"Ibou","parts":"1"}],"fuel":20000,"food":4000,"other_costs":[],"cash":[{"name":"Fatou","amount":6000}],"credit":[{"name":"Awa","amount":10000}],"away":[]}}}
{"sheet":3,"boat":"Jamm","action":{"advance":{"date":"2026-03-03","fisher":"Ibou","amount":5000}}}
