{"sheet":1,"boat":"Jamm","action":{"agreement":{"date":"2020-03-01","agreement":{"fuel":"90%","food":"1/2","recovery":"1/3","net":"12.5%","engine":"1/7","canoe":"1.25 parts","coin":25}}}}
{"sheet":2,"boat":"Ndar Guèdj","action":{"agreement":{"date":"2020-03-01","agreement":{"fuel":"100%","food":"100%","recovery":"100%","net":"0%","engine":"2 parts","canoe":"1 part","coin":1}}}}
{"sheet":3,"boat":"Jamm","action":{"trip":{"date":"2020-03-03","crew":[{"name":"Moussa","parts":"2"},{"name":"Ibou","parts":"1"}],"fuel":40001,"food":5003,"other_costs":[],"cash":[],"credit":[]}}}
{"sheet":4,"boat":"NDAR GUÈDJ","action":{"trip":{"date":"2020-03-03","crew":[{"name":"Samba","parts":"1"},{"name":"Lamine","parts":"0"}],"fuel":9000,"food":1000,"other_costs":[],"cash":[{"name":"Fatou","amount":4000}],"credit":[{"name":"Awa","amount":2500}]}}}
{"sheet":5,"boat":"Jamm","action":{"trip":{"date":"2020-03-02","crew":[{"name":"Moussa","parts":"2"},{"name":"Ibou","parts":"1"},{"name":"Pape","parts":"0.5"},{"name":"Abdoulaye Diop","parts":"1"},{"name":"Souleymane Ndiaye","parts":"1"},{"name":"Cheikh","parts":"0.75"}],"fuel":30000,"food":4000,"other_costs":[{"name":"Ice","amount":1500}],"cash":[{"name":"Fatou","amount":9000}],"credit":[{"name":"Awa","amount":12000},{"name":"Ndèye","amount":3000},{"name":"Ndeye","amount":700},{"name":"AWA","amount":500}]}}}
{"sheet":6,"boat":"Jamm","action":{"agreement":{"date":"2020-03-05","agreement":{"fuel":"100%","food":"100%","recovery":"25%","net":"1/3","engine":"1 part","canoe":"5%","coin":5}}}}
{"sheet":7,"boat":"Jamm","action":{"trip":{"date":"2020-03-04","crew":[{"name":"Moussa","parts":"2"},{"name":"Pape","parts":"0.5"}],"fuel":20000,"food":3000,"other_costs":[],"cash":[{"name":"Fatou","amount":81234}],"credit":[{"name":"Awa","amount":1250000}]}}}
{"sheet":8,"boat":"Jamm","action":{"trip":{"date":"2020-03-05","crew":[{"name":"Ibou","parts":"1"},{"name":"Cheikh","parts":"1"}],"fuel":25000,"food":0,"other_costs":[],"cash":[],"credit":[{"name":"Awa","amount":60000}]}}}
{"sheet":9,"boat":"Jamm","action":{"payment":{"date":"2020-03-05","buyer":"awa","amount":50001}}}
{"sheet":10,"boat":"Jamm","action":{"write_off":{"date":"2020-03-20","buyer":"Awa","trip":8}}}
{"sheet":11,"boat":"Jamm","action":{"payment":{"date":"2020-03-21","buyer":"Ndèye","amount":3000}}}
{"sheet":12,"boat":"Ndar Guèdj","action":{"payment":{"date":"2020-03-21","buyer":"Awa","amount":2000}}}
{"sheet":13,"boat":"Jamm","action":{"cancel":11}}
{"sheet":14,"boat":"Jamm","action":{"payment":{"date":"2020-04-02","buyer":"Awa","amount":33333,"trip":8}}}
