{"trials":[
{"step":{"setup":{"pen":"own","paper":"own"},"pour":"nothing"},"look":"clotted"},
{"step":{"from":0,"setup":{"pen":"own","paper":"own","sample":{"ink":10,"added":2,"additive":"water"}},"pour":{"fresh":{"ink":10,"added":2,"additive":"water"}}},"look":"clotted"},
{"step":{"from":1,"setup":{"pen":"own","paper":"own","sample":{"ink":10,"added":5,"additive":"water"}},"pour":{"more_additive":3}},"look":"split"},
{"step":{"from":2,"setup":{"pen":"borrowed","paper":"own","sample":{"ink":10,"added":5,"additive":"water"}},"pour":"nothing"},"look":"beaded"},
{"step":{"from":3,"setup":{"pen":"borrowed","paper":"borrowed","sample":{"ink":10,"added":5,"additive":"water"}},"pour":"nothing"},"look":"dry"},
{"step":{"from":4,"setup":{"pen":"borrowed","paper":"borrowed","sample":{"ink":10,"added":10,"additive":"water"}},"pour":{"more_additive":5}},"look":"feathered"},
{"step":{"from":5,"setup":{"pen":"borrowed","paper":"borrowed","sample":{"ink":13,"added":10,"additive":"water"}},"pour":{"more_ink":3}},"look":"dry"},
{"step":{"from":6,"setup":{"pen":"borrowed","paper":"borrowed","sample":{"ink":13,"added":11,"additive":"water"}},"pour":{"more_additive":1}},"look":"clean"},
{"step":{"from":6,"setup":{"pen":"borrowed","paper":"borrowed","sample":{"ink":13,"added":11,"additive":"water"}},"pour":{"fresh":{"ink":13,"added":11,"additive":"water"}}},"look":"dry"},
{"step":{"from":8,"setup":{"pen":"borrowed","paper":"borrowed","sample":{"ink":10,"added":9,"additive":"water"}},"pour":{"fresh":{"ink":10,"added":9,"additive":"water"}}},"look":"dry"},
{"step":{"from":9,"setup":{"pen":"borrowed","paper":"borrowed"},"pour":"nothing"},"look":"clotted"}
],"is_dish_in_doubt":false,"unlisted":{"drops":0}}
