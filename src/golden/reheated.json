{"began":"2027-01-07T12:56:04.390583Z","speed":600,"last_reading":{"boot":"first boot","uptime":1284.830733,"date":"2027-01-07T12:56:08.457537Z"},"firing":{"plan":{"stages":[{"temperature":70.000,"rate":300},{"temperature":70.000,"rate":300,"soak":600},{"temperature":67.000,"rate":9}],"limits":{"bands":[{"low":0.000,"high":2000.000,"rate":300}],"tolerance":1.000,"continue_within":{"degrees":2.000,"time":600},"reheat_rate":60,"give_up_past":{"degrees":20.000,"time":10800}},"cooling_stage":2},"course":{"stage":1,"soaked":366.6084,"target":70.000,"reheat_to":70.000,"is_given_up":false},"temperature":70.000,"age":2440.1718,"events":[{"at":0,"temperature":20.000,"what":"started"},{"at":640.653,"temperature":70.000,"what":{"stage_ended":[0,0]}},{"at":2042.1006,"temperature":66.327,"what":{"resumed":{"last_temperature":70.000,"last_course":{"stage":1,"soaked":182.7966,"target":70.000,"is_given_up":false},"outage":{"away":{"time":1218.651,"is_known":true},"total_away":1218.651,"heat_lost":3.673,"was_cooling":false},"decision":"reheat","revised":{"stage":1,"soaked":182.7966,"target":66.327,"reheat_to":70.000,"is_given_up":false}}}}],"time_away":1218.651,"hottest":70.000}}