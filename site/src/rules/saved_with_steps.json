{"own_money":676,"next_id":9,"week":{"number":1,"draft":{"hot_spot":{"across":25,"along":25},"cool_spot":{"across":70,"along":80},"luck":25},"market":{"craze":"cobalt","wanted":"bowl","fame":1},"offers":[{"pot":{"form":"bowl","glaze":"celadon"},"count":2,"terms":{"owner":"ines","fee":18,"compensation":35,"due":1}},{"pot":{"form":"mug","glaze":"tenmoku"},"count":4,"terms":{"owner":"tomo","fee":16,"compensation":30,"due":2}},{"pot":{"form":"vase","glaze":"oxblood"},"count":1,"terms":{"owner":"wren","fee":85,"compensation":160,"due":1}}]},"hours_used":1,"clay":18,"coats":[["honey",5],["cobalt",9]],"pots":[[1,{"form":"mug","glaze":"honey"}],[2,{"form":"mug","glaze":"honey"}],[3,{"form":"mug","glaze":"cobalt"}],[4,{"form":"mug","glaze":"cobalt"}],[5,{"form":"mug","glaze":"celadon"}],[6,{"form":"mug","glaze":"celadon"}],[7,{"form":"bowl","glaze":"cobalt"}],[8,{"form":"bowl","glaze":"celadon"}]],"kiln":{"chamber":"backyard","shelving":"fireclay","load":[]},"burner":"hearth","crew":"apprentice","ledger":{"loans":[[8,{"terms":{"owner":"ines","fee":18,"compensation":35,"due":1},"outcome":"held"}]]},"books":[],"trust":{"levels":[]},"past":{"start":{"own_money":1000,"next_id":7,"week":{"number":1,"draft":{"hot_spot":{"across":25,"along":25},"cool_spot":{"across":70,"along":80},"luck":25},"market":{"craze":"cobalt","wanted":"bowl","fame":1},"offers":[{"pot":{"form":"bowl","glaze":"celadon"},"count":3,"terms":{"owner":"ines","fee":18,"compensation":35,"due":1}},{"pot":{"form":"mug","glaze":"tenmoku"},"count":4,"terms":{"owner":"tomo","fee":16,"compensation":30,"due":2}},{"pot":{"form":"vase","glaze":"oxblood"},"count":1,"terms":{"owner":"wren","fee":85,"compensation":160,"due":1}}]},"hours_used":0,"clay":10,"coats":[["honey",5],["cobalt",5]],"pots":[[1,{"form":"mug","glaze":"honey"}],[2,{"form":"mug","glaze":"honey"}],[3,{"form":"mug","glaze":"cobalt"}],[4,{"form":"mug","glaze":"cobalt"}],[5,{"form":"mug","glaze":"celadon"}],[6,{"form":"mug","glaze":"celadon"}]],"kiln":{"chamber":"backyard","shelving":"fireclay","load":[]},"burner":"hearth","crew":"alone","ledger":{"loans":[]},"books":[],"trust":{"levels":[]}},"steps":[{"made":"buy_clay"},{"made":{"buy_glaze":"cobalt"}},{"made":{"throw":{"form":"bowl","glaze":"cobalt"}}},{"made":{"accept":["ines",1]}},{"made":{"upgrade":{"crew":"apprentice"}}},{"made":{"place":[1,{"shelf":0,"x":385,"y":55}]}},{"made":{"swap":[3,1]}},{"made":{"take_out":3}},{"packed":{"chamber":"backyard","shelving":"fireclay","load":[[8,{"form":"bowl","spot":{"shelf":0,"x":205,"y":75}}],[5,{"form":"mug","spot":{"shelf":0,"x":155,"y":195}}],[1,{"form":"mug","spot":{"shelf":0,"x":375,"y":55}}],[2,{"form":"mug","spot":{"shelf":0,"x":315,"y":155}}],[6,{"form":"mug","spot":{"shelf":1,"x":185,"y":55}}],[3,{"form":"mug","spot":{"shelf":1,"x":185,"y":165}}],[4,{"form":"mug","spot":{"shelf":2,"x":185,"y":55}}],[7,{"form":"bowl","spot":{"shelf":2,"x":135,"y":185}}]]}},{"made":"unpack"}]}}
