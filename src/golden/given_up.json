{"began":"2027-01-07T12:56:04.390583Z","speed":600,"last_reading":{"boot":"first boot","uptime":1299.876806,"date":"2027-01-07T12:56:23.503608Z"},"firing":{"plan":{"stages":[{"temperature":70.000,"rate":300},{"temperature":70.000,"rate":300,"soak":600},{"temperature":67.000,"rate":9}],"limits":{"bands":[{"low":0.000,"high":2000.000,"rate":300}],"tolerance":1.000,"continue_within":{"degrees":2.000,"time":600},"reheat_rate":60,"give_up_past":{"degrees":20.000,"time":10800}},"cooling_stage":2},"course":{"stage":3,"soaked":0,"target":46.935,"is_given_up":true},"temperature":46.935,"age":11467.8156,"events":[{"at":0,"temperature":20.000,"what":"started"},{"at":640.653,"temperature":70.000,"what":{"stage_ended":[0,0]}},{"at":2042.1006,"temperature":66.327,"what":{"resumed":{"last_temperature":70.000,"last_course":{"stage":1,"soaked":182.7966,"target":70.000,"is_given_up":false},"outage":{"away":{"time":1218.651,"is_known":true},"total_away":1218.651,"heat_lost":3.673,"was_cooling":false},"decision":"reheat","revised":{"stage":1,"soaked":182.7966,"target":66.327,"reheat_to":70.000,"is_given_up":false}}}},{"at":11467.8156,"temperature":46.935,"what":{"resumed":{"last_temperature":70.000,"last_course":{"stage":1,"soaked":366.6084,"target":70.000,"reheat_to":70.000,"is_given_up":false},"outage":{"away":{"time":9027.6438,"is_known":true},"total_away":10246.2948,"heat_lost":23.065,"was_cooling":false},"decision":{"give_up":"too_cold"},"revised":{"stage":2,"soaked":0,"target":46.935,"is_given_up":true}}}},{"at":11467.8156,"temperature":46.935,"what":{"stage_ended":[2,0]}}],"time_away":10246.2948,"hottest":46.935}}