{"number":4821,"difficulty":"busy","is_developed":false,
  "aims":[
    {"azimuth":0,"altitude":55},{"azimuth":135,"altitude":55},{"azimuth":270,"altitude":55},
    {"azimuth":45,"altitude":55},{"azimuth":180,"altitude":55},{"azimuth":315,"altitude":55},
    {"azimuth":90,"altitude":55},{"azimuth":225,"altitude":55}],
  "notebook":{
  "labels":[
    [4,"a"],[17,"a"],[21,"a"],[29,"a"],[30,"a"],[32,"a"],[33,"a"],[34,"a"],[35,"a"],
    [39,"a"],[42,"a"],[43,"a"],[45,"a"],[47,"a"],[50,"a"],[51,"a"],[53,"a"],[60,"a"],
    [69,"a"],[74,"a"],[83,"a"]],
  "answers":[["a",{"source":{"x":-0.868128758,"y":-0.080456726,"z":0.489774617},"busiest":2}]]}}
