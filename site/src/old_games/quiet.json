{"number":3,"difficulty":"quiet","is_developed":false,
  "aims":[
    {"azimuth":150,"altitude":55},{"azimuth":150,"altitude":55},{"azimuth":150,"altitude":55},
    {"azimuth":150,"altitude":55},{"azimuth":150,"altitude":55},{"azimuth":150,"altitude":55},
    {"azimuth":150,"altitude":55},{"azimuth":150,"altitude":55}],
  "notebook":{"labels":[[0,"a"],[20,"a"],[56,"a"],[7,"b"],[31,"b"]],"answers":[]}}
