{"trials":[
{"step":{"setup":{"pen":"own","paper":"own"},"pour":"nothing"},"look":"pale"},
{"step":{"from":0,"setup":{"pen":"own","paper":"own","sample":{"ink":10,"added":2,"additive":"stock"}},"pour":{"fresh":{"ink":10,"added":2,"additive":"stock"}}},"look":"pale"},
{"step":{"from":1,"setup":{"pen":"own","paper":"own","sample":{"ink":10,"added":5,"additive":"stock"}},"pour":{"more_additive":3}},"look":"pale"},
{"step":{"from":2,"setup":{"pen":"own","paper":"own","sample":{"ink":10,"added":10,"additive":"stock"}},"pour":{"more_additive":5}},"look":"pale"},
{"step":{"from":3,"setup":{"pen":"own","paper":"own","sample":{"ink":10,"added":20,"additive":"stock"}},"pour":{"more_additive":10}},"look":"pale"},
{"step":{"from":4,"setup":{"pen":"borrowed","paper":"own","sample":{"ink":10,"added":20,"additive":"stock"}},"pour":"nothing"},"look":"dry"},
{"step":{"from":5,"setup":{"pen":"borrowed","paper":"borrowed","sample":{"ink":10,"added":20,"additive":"stock"}},"pour":"nothing"},"look":"dry"},
{"step":{"from":5,"setup":{"pen":"borrowed","paper":"own","sample":{"ink":10,"added":3,"additive":"stock"}},"pour":{"fresh":{"ink":10,"added":3,"additive":"stock"}}},"look":"dry"},
{"step":{"from":7,"setup":{"pen":"borrowed","paper":"own","sample":{"ink":17,"added":3,"additive":"stock"}},"pour":{"more_ink":7}},"look":"dry"},
{"step":{"from":8,"setup":{"pen":"borrowed","paper":"own","sample":{"ink":27,"added":3,"additive":"stock"}},"pour":{"more_ink":10}},"look":"dry"},
{"step":{"from":9,"setup":{"pen":"borrowed","paper":"own","sample":{"ink":14,"added":1,"additive":"stock"}},"pour":{"fresh":{"ink":14,"added":1,"additive":"stock"}}},"look":"dry"},
{"step":{"from":10,"setup":{"pen":"borrowed","paper":"own","sample":{"ink":22,"added":1,"additive":"stock"}},"pour":{"more_ink":8}},"look":"dry"},
{"step":{"from":11,"setup":{"pen":"borrowed","paper":"own","sample":{"ink":34,"added":1,"additive":"stock"}},"pour":{"more_ink":12}},"look":"dry"},
{"step":{"from":12,"setup":{"pen":"borrowed","paper":"borrowed","sample":{"ink":34,"added":1,"additive":"stock"}},"pour":"nothing"},"look":"dry"}
],"is_dish_in_doubt":false}
