{"watch":{"filed":{"plan":{"title":"March trip","start":"2027-03-01","zone":"central","river":{"base_name":"Base","base_position":{"latitude":-3.3540,"longitude":-64.7110},"reaches":[{"from":0,"to":{"name":"Village","landmark":"","fuel":{"outward":40,"homeward":0,"is_confirmed":false}},"river":"","km":100,"current":4.0,"heading":"upstream"},{"from":1,"to":{"name":"Plot","landmark":""},"river":"","km":90,"current":4.0,"heading":"upstream"}]},"days":[{"id":1,"destination":1,"departure":"07:30:00","activity":"","engine_hours":0.0,"samples":0,"check_in":"19:00:00","contact_id":1},{"id":2,"destination":2,"departure":"07:30:00","activity":"","engine_hours":0.0,"samples":0,"check_in":"19:00:00","contact_id":1},{"id":3,"departure":"07:30:00","activity":"","engine_hours":0.0,"samples":0,"check_in":"00:00:00","contact_id":1},{"id":4,"destination":1,"departure":"07:30:00","activity":"","engine_hours":0.0,"samples":0,"check_in":"19:00:00","contact_id":1},{"id":5,"destination":0,"departure":"07:30:00","activity":"","engine_hours":0.0,"samples":0,"check_in":"13:00:00","contact_id":1}],"boat":{"name":"Skiff","light_speed":30.0,"laden_speed":20.0,"max_load":900,"burn_rate":11.0},"containers":[{"name":"Can","count":12,"liters":20}],"starting_fuel":240,"reserve":35,"refuel_minutes":30,"crew":[{"name":"Ana","kg":70},{"name":"Rui","kg":80}],"cargo":[{"name":"Gear","kg":200}],"contacts":[{"id":1,"name":"Marta","phone":""}],"device":"Satellite phone","grace_minutes":120}},"calls":[{"day":0,"at":"2027-03-01T23:00:00.000252Z","note":"","is_off_plan":false,"was_due_home":false,"point":{"at":"Village"},"is_check_in":true,"is_home_for_good":false,"needs_help":false},{"day":1,"at":"2027-03-02T23:00:00.000252Z","note":"","is_off_plan":false,"was_due_home":false,"point":{"at":"Plot"},"is_check_in":true,"is_home_for_good":false,"needs_help":false}]}}
