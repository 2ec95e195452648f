{"twins":{"left":{"name":"iPhone","start":0,"screens":[[0,{"title":"Home","kind":"ordinary","is_skippable":false,"actions":{"Show PIN":1}}],[1,{"title":"Passcode","kind":"identity","is_skippable":false,"actions":{"Verify":2}}],[2,{"title":"PIN","kind":"ordinary","is_skippable":false,"actions":{"Hide":0}}]],"next_id":3},"right":{"name":"Android","start":2,"screens":[[0,{"title":"Home","kind":"ordinary","is_skippable":false,"actions":{"Show PIN":1,"Copy":0}}],[1,{"title":"PIN","kind":"ordinary","is_skippable":false,"actions":{"Close":0}}],[2,{"title":"News","kind":"ordinary","is_skippable":true,"actions":{"OK":0}}]],"next_id":3},"pairings":[{"left":"Hide","right":"Close"}]},"rulings":[[{"pair":{"left":1,"right":1},"gap":{"parting":[{"from":{"left":0,"right":0},"tap":{"left":"Show PIN","right":"Show PIN"}},"identity","ordinary"]}},{"correct":"left"}],[{"pair":{"left":0,"right":0},"gap":{"extra":["right","Copy"]}},{"exception":"A trial"}]]}
