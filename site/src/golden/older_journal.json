{
"evenings":[
{"habitat":{"layout":{"things":[{"kind":"brush","spot":{"x":850,"y":270},"water":0}]},"sky":{"weather":"cool","moon":"dark"}},"raking":[],"snake":{"heat":2600,"thirst":578,"hunger":1000,"fear":0},"seed":884,"edition":"second"},
{"habitat":{"layout":{"things":[{"kind":"shelter","spot":{"x":1110,"y":480},"water":0},{"kind":"stone","spot":{"x":890,"y":650},"water":0},{"kind":"brush","spot":{"x":530,"y":620},"water":0},{"kind":"dish","spot":{"x":230,"y":190},"water":3}]},"sky":{"weather":"cool","moon":"half"}},"raking":[],"snake":{"heat":2600,"thirst":1000,"hunger":560,"fear":0},"seed":719,"edition":"second"},
{"habitat":{"layout":{"things":[{"kind":"brush","spot":{"x":680,"y":300},"water":0},{"kind":"dish","spot":{"x":380,"y":470},"water":3},{"kind":"stone","spot":{"x":1000,"y":340},"water":0},{"kind":"shelter","spot":{"x":1030,"y":670},"water":0}]},"sky":{"weather":"cool","moon":"dark"}},"raking":[],"snake":{"heat":2600,"thirst":441,"hunger":380,"fear":0},"seed":375,"edition":"second"},
{"habitat":{"layout":{"things":[{"kind":"dish","spot":{"x":1130,"y":150},"water":3},{"kind":"brush","spot":{"x":400,"y":660},"water":0}]},"sky":{"weather":"cool","moon":"dark"}},"raking":[],"snake":{"heat":2600,"thirst":441,"hunger":380,"fear":0},"seed":609,"edition":"second"},
{"habitat":{"layout":{"things":[{"kind":"brush","spot":{"x":680,"y":300},"water":0},{"kind":"dish","spot":{"x":380,"y":470},"water":3},{"kind":"stone","spot":{"x":1000,"y":340},"water":0},{"kind":"shelter","spot":{"x":1030,"y":670},"water":0}]},"sky":{"weather":"cool","moon":"dark"}},"raking":[],"snake":{"heat":2600,"thirst":441,"hunger":380,"fear":0},"seed":375,"edition":"second"}
],
"readings":[
{"guess":"water","note":"No dish","unmet":["warmth","food"],"left_mouse":false},
{"guess":"food","note":"","unmet":[],"left_mouse":false},
{"note":"","unmet":["cover"],"left_mouse":false},
{"guess":"cover","note":"","unmet":["warmth","cover"],"left_mouse":false}
],
"layout":{"things":[{"kind":"brush","spot":{"x":680,"y":300},"water":0},{"kind":"dish","spot":{"x":380,"y":470},"water":2},{"kind":"stone","spot":{"x":1000,"y":340},"water":0},{"kind":"shelter","spot":{"x":1030,"y":670},"water":0}]},
"raking":[],
"trust":2,
"replays":4
}
