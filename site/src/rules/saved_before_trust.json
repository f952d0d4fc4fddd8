{"own_money":160,"next_id":14,"week":{"number":2,"draft":{"hot_spot":{"across":38,"along":78},"cool_spot":{"across":67,"along":28},"luck":-72},"market":{"craze":"honey","wanted":"plate","fame":1},"offers":[{"pot":{"form":"vase","glaze":"oxblood"},"count":1,"terms":{"owner":"kofi","fee":85,"compensation":184,"due":2}},{"pot":{"form":"plate","glaze":"cobalt"},"count":1,"terms":{"owner":"abe","fee":23,"compensation":46,"due":3}},{"pot":{"form":"bowl","glaze":"celadon"},"count":4,"terms":{"owner":"ines","fee":16,"compensation":39,"due":3}}]},"hours_used":0,"clay":10,"coats":[["honey",5],["cobalt",5]],"pots":[[1,{"form":"mug","glaze":"honey"}],[2,{"form":"mug","glaze":"honey"}],[3,{"form":"mug","glaze":"cobalt"}],[4,{"form":"mug","glaze":"cobalt"}],[5,{"form":"mug","glaze":"celadon"}],[6,{"form":"mug","glaze":"celadon"}],[10,{"form":"mug","glaze":"tenmoku"}],[11,{"form":"mug","glaze":"tenmoku"}],[12,{"form":"mug","glaze":"tenmoku"}],[13,{"form":"mug","glaze":"tenmoku"}]],"kiln":{"chamber":"backyard","shelving":"fireclay","load":[]},"burner":"hearth","crew":"alone","ledger":{"loans":[[7,{"terms":{"owner":"ines","fee":18,"compensation":35,"due":1},"outcome":"compensated"}],[8,{"terms":{"owner":"ines","fee":18,"compensation":35,"due":1},"outcome":"compensated"}],[9,{"terms":{"owner":"ines","fee":18,"compensation":35,"due":1},"outcome":"compensated"}],[10,{"terms":{"owner":"tomo","fee":16,"compensation":30,"due":2},"outcome":"held"}],[11,{"terms":{"owner":"tomo","fee":16,"compensation":30,"due":2},"outcome":"held"}],[12,{"terms":{"owner":"tomo","fee":16,"compensation":30,"due":2},"outcome":"held"}],[13,{"terms":{"owner":"tomo","fee":16,"compensation":30,"due":2},"outcome":"held"}]]},"last_report":{"week":1,"kiln":{"chamber":"backyard","shelving":"fireclay","load":[]},"drift":3,"lines":[{"id":7,"pot":{"form":"bowl","glaze":"celadon"},"fate":{"compensated":"ines"},"amount":-35},{"id":8,"pot":{"form":"bowl","glaze":"celadon"},"fate":{"compensated":"ines"},"amount":-35},{"id":9,"pot":{"form":"bowl","glaze":"celadon"},"fate":{"compensated":"ines"},"amount":-35}]},"books":[{"week":1,"pots":0,"good_pots":0,"sales":0,"rent":0,"compensation":-105,"wood":0,"wages":40}]}
