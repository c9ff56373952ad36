{"trials":[
{"step":{"setup":{"pen":"own","paper":"own"},"pour":"nothing"},"look":"clotted"},
{"step":{"from":0,"setup":{"pen":"own","paper":"own","sample":{"ink":10,"added":2,"additive":"water"}},"pour":{"fresh":{"ink":10,"added":2,"additive":"water"}}},"look":"dry"},
{"step":{"from":1,"setup":{"pen":"own","paper":"own","sample":{"ink":10,"added":5,"additive":"water"}},"pour":{"more_additive":3}},"look":"split"},
{"step":{"from":2,"setup":{"pen":"borrowed","paper":"own","sample":{"ink":10,"added":5,"additive":"water"}},"pour":"nothing"},"look":"clean"},
{"step":{"from":2,"setup":{"pen":"borrowed","paper":"own","sample":{"ink":10,"added":5,"additive":"water"}},"pour":{"fresh":{"ink":10,"added":5,"additive":"water"}}},"look":"clean"},
{"step":{"from":4,"setup":{"pen":"borrowed","paper":"own"},"pour":"nothing"},"look":"clotted"},
{"step":{"from":4,"setup":{"pen":{"mended":1},"paper":"own","sample":{"ink":10,"added":5,"additive":"water"}},"pour":{"fresh":{"ink":10,"added":5,"additive":"water"}}},"look":"clean"}
],"is_dish_in_doubt":false,"pending":{"from":6,"setup":{"pen":{"mended":1},"paper":"own","dose":{"mix":{"ink":10,"added":5,"additive":"water"},"set_aside":0,"kept":200,"added":100}},"pour":"nothing"},"unlisted":{"drops":0}}
