{"number":99999,"difficulty":"storm","is_developed":false,
  "aims":[
    {"azimuth":0,"altitude":55},{"azimuth":135,"altitude":55},{"azimuth":270,"altitude":55},
    {"azimuth":45,"altitude":55},{"azimuth":180,"altitude":55},{"azimuth":315,"altitude":55},
    {"azimuth":90,"altitude":55},{"azimuth":225,"altitude":55}],
  "notebook":{
  "labels":[
    [10,"a"],[11,"a"],[12,"a"],[17,"a"],[19,"a"],[21,"a"],[23,"a"],[25,"a"],[26,"a"],
    [27,"a"],[31,"a"],[32,"a"],[33,"a"],[42,"a"],[49,"a"],[90,"a"],[102,"a"]],
  "answers":[["a",{"source":{"x":-0.409586880,"y":0.161696713,"z":0.897826688},"busiest":1}]]}}
