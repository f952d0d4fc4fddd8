{"own_money":-50,"next_id":51,"week":{"number":4,"draft":{"hot_spot":{"across":28,"along":19},"cool_spot":{"across":29,"along":87},"luck":18},"market":{"craze":"cobalt","wanted":"plate","fame":1},"offers":[]},"hours_used":10,"clay":3,"coats":[["honey",5],["cobalt",2],["oatmeal",3],["celadon",1],["tenmoku",1]],"pots":[[39,{"form":"mug","glaze":"tenmoku"}],[40,{"form":"mug","glaze":"tenmoku"}],[41,{"form":"plate","glaze":"cobalt"}],[42,{"form":"teapot","glaze":"celadon"}],[43,{"form":"teapot","glaze":"tenmoku"}],[44,{"form":"bowl","glaze":"celadon"}],[45,{"form":"mug","glaze":"cobalt"}],[46,{"form":"mug","glaze":"oatmeal"}],[47,{"form":"mug","glaze":"cobalt"}],[48,{"form":"mug","glaze":"oatmeal"}],[49,{"form":"mug","glaze":"cobalt"}],[50,{"form":"mug","glaze":"oatmeal"}]],"kiln":{"chamber":"backyard","shelving":"cordierite","load":[[39,{"form":"mug","spot":{"shelf":0,"x":185,"y":55}}],[40,{"form":"mug","spot":{"shelf":0,"x":95,"y":145}}],[41,{"form":"plate","spot":{"shelf":0,"x":305,"y":165}}],[42,{"form":"teapot","spot":{"shelf":1,"x":195,"y":85}}],[43,{"form":"teapot","spot":{"shelf":2,"x":105,"y":85}}],[44,{"form":"bowl","spot":{"shelf":1,"x":75,"y":195}}],[45,{"form":"mug","spot":{"shelf":0,"x":145,"y":245}}],[46,{"form":"mug","spot":{"shelf":1,"x":335,"y":55}}],[47,{"form":"mug","spot":{"shelf":2,"x":245,"y":55}}],[48,{"form":"mug","spot":{"shelf":1,"x":315,"y":165}}],[49,{"form":"mug","spot":{"shelf":2,"x":55,"y":225}}],[50,{"form":"mug","spot":{"shelf":1,"x":205,"y":225}}]]},"burner":"hearth","crew":"alone","ledger":{"loans":[[7,{"terms":{"owner":"ines","fee":18,"compensation":35,"due":1},"outcome":"returned"}],[8,{"terms":{"owner":"ines","fee":18,"compensation":35,"due":1},"outcome":"returned"}],[9,{"terms":{"owner":"ines","fee":18,"compensation":35,"due":1},"outcome":"returned"}],[13,{"terms":{"owner":"kofi","fee":40,"compensation":79,"due":3},"outcome":"returned"}],[14,{"terms":{"owner":"ines","fee":20,"compensation":34,"due":3},"outcome":"returned"}],[15,{"terms":{"owner":"ines","fee":20,"compensation":34,"due":3},"outcome":"returned"}],[27,{"terms":{"owner":"ines","fee":31,"compensation":52,"due":4},"outcome":"returned"}],[28,{"terms":{"owner":"marit","fee":35,"compensation":56,"due":3},"outcome":"returned"}],[29,{"terms":{"owner":"tomo","fee":19,"compensation":27,"due":4},"outcome":"returned"}],[30,{"terms":{"owner":"tomo","fee":19,"compensation":27,"due":4},"outcome":"returned"}],[31,{"terms":{"owner":"tomo","fee":19,"compensation":27,"due":4},"outcome":"returned"}],[32,{"terms":{"owner":"tomo","fee":19,"compensation":27,"due":4},"outcome":"returned"}],[39,{"terms":{"owner":"tomo","fee":17,"compensation":32,"due":4},"outcome":"held"}],[40,{"terms":{"owner":"tomo","fee":17,"compensation":32,"due":4},"outcome":"held"}],[41,{"terms":{"owner":"abe","fee":20,"compensation":45,"due":4},"outcome":"held"}],[42,{"terms":{"owner":"ines","fee":43,"compensation":104,"due":5},"outcome":"held"}]]},"last_report":{"week":3,"kiln":{"chamber":"backyard","shelving":"cordierite","load":[[27,{"form":"plate","spot":{"shelf":0,"x":105,"y":105}}],[28,{"form":"plate","spot":{"shelf":1,"x":105,"y":125}}],[29,{"form":"mug","spot":{"shelf":2,"x":55,"y":55}}],[30,{"form":"mug","spot":{"shelf":2,"x":105,"y":155}}],[31,{"form":"mug","spot":{"shelf":2,"x":185,"y":235}}],[32,{"form":"mug","spot":{"shelf":3,"x":55,"y":135}}],[33,{"form":"bowl","spot":{"shelf":3,"x":155,"y":225}}],[34,{"form":"mug","spot":{"shelf":2,"x":165,"y":55}}],[35,{"form":"mug","spot":{"shelf":2,"x":275,"y":165}}],[36,{"form":"mug","spot":{"shelf":3,"x":135,"y":55}}],[37,{"form":"mug","spot":{"shelf":2,"x":375,"y":215}}],[38,{"form":"mug","spot":{"shelf":3,"x":285,"y":205}}]]},"drift":-2,"lines":[{"id":33,"pot":{"form":"bowl","glaze":"tenmoku"},"fired":{"pot":{"form":"bowl","glaze":"tenmoku"},"spot":{"shelf":3,"x":155,"y":225},"heat":1267},"fate":"sold","amount":39},{"id":36,"pot":{"form":"mug","glaze":"cobalt"},"fired":{"pot":{"form":"mug","glaze":"cobalt"},"spot":{"shelf":3,"x":135,"y":55},"heat":1219},"fate":"sold","amount":23},{"id":38,"pot":{"form":"mug","glaze":"oatmeal"},"fired":{"pot":{"form":"mug","glaze":"oatmeal"},"spot":{"shelf":3,"x":285,"y":205},"heat":1190},"fate":"sold","amount":20},{"id":34,"pot":{"form":"mug","glaze":"cobalt"},"fired":{"pot":{"form":"mug","glaze":"cobalt"},"spot":{"shelf":2,"x":165,"y":55},"heat":1212},"fate":"sold","amount":16},{"id":35,"pot":{"form":"mug","glaze":"oatmeal"},"fired":{"pot":{"form":"mug","glaze":"oatmeal"},"spot":{"shelf":2,"x":275,"y":165},"heat":1188},"fate":"sold","amount":13},{"id":37,"pot":{"form":"mug","glaze":"oatmeal"},"fired":{"pot":{"form":"mug","glaze":"oatmeal"},"spot":{"shelf":2,"x":375,"y":215},"heat":1188},"fate":"sold","amount":13},{"id":27,"pot":{"form":"plate","glaze":"celadon"},"fired":{"pot":{"form":"plate","glaze":"celadon"},"spot":{"shelf":0,"x":105,"y":105},"heat":1260},"fate":{"returned":"ines"},"amount":31},{"id":28,"pot":{"form":"plate","glaze":"tenmoku"},"fired":{"pot":{"form":"plate","glaze":"tenmoku"},"spot":{"shelf":1,"x":105,"y":125},"heat":1262},"fate":{"returned":"marit"},"amount":35},{"id":29,"pot":{"form":"mug","glaze":"tenmoku"},"fired":{"pot":{"form":"mug","glaze":"tenmoku"},"spot":{"shelf":2,"x":55,"y":55},"heat":1268},"fate":{"returned":"tomo"},"amount":19},{"id":30,"pot":{"form":"mug","glaze":"tenmoku"},"fired":{"pot":{"form":"mug","glaze":"tenmoku"},"spot":{"shelf":2,"x":105,"y":155},"heat":1269},"fate":{"returned":"tomo"},"amount":19},{"id":31,"pot":{"form":"mug","glaze":"tenmoku"},"fired":{"pot":{"form":"mug","glaze":"tenmoku"},"spot":{"shelf":2,"x":185,"y":235},"heat":1266},"fate":{"returned":"tomo"},"amount":19},{"id":32,"pot":{"form":"mug","glaze":"tenmoku"},"fired":{"pot":{"form":"mug","glaze":"tenmoku"},"spot":{"shelf":3,"x":55,"y":135},"heat":1260},"fate":{"returned":"tomo"},"amount":19}]},"books":[{"week":1,"pots":12,"good_pots":12,"sales":167,"rent":54,"compensation":0,"wood":-150,"wages":0},{"week":2,"pots":14,"good_pots":14,"sales":327,"rent":80,"compensation":0,"wood":-150,"wages":0},{"week":3,"pots":12,"good_pots":12,"sales":124,"rent":142,"compensation":0,"wood":-150,"wages":0}]}
