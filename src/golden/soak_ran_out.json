{"began":"2027-01-06T18:00:00Z","speed":1,"last_reading":{"boot":"earlier","uptime":60,"date":"2027-01-06T20:04:30Z"},"firing":{"plan":{"stages":[{"temperature":300.0,"rate":300},{"temperature":300.0,"rate":300,"soak":1200},{"temperature":400.0,"rate":300},{"temperature":380.0,"rate":100}],"limits":{"bands":[{"low":0.0,"high":2000.0,"rate":300}],"tolerance":15.0,"continue_within":{"degrees":5.0,"time":300},"reheat_rate":20,"give_up_past":{"degrees":300.0,"time":10800}},"cooling_stage":3},"course":{"stage":4,"soaked":0.0,"target":380.0,"is_given_up":false},"temperature":380.714,"age":7470.0,"events":[{"at":0,"temperature":20.0,"what":"started"},{"at":3390.0,"temperature":300.0,"what":{"stage_ended":[0,0.0]}},{"at":5070.0,"temperature":287.456,"what":{"resumed":{"last_temperature":300.0,"last_course":{"stage":1,"soaked":900.0,"target":300.0,"is_given_up":false},"outage":{"away":{"time":780.0,"is_known":true},"total_away":780.0,"heat_lost":12.544,"was_cooling":false,"heat_work":0.0},"decision":"reheat","revised":{"stage":1,"soaked":900.0,"target":287.456,"is_given_up":false,"reheat_to":300.0}}}},{"at":5370.0,"temperature":288.95,"what":{"stage_ended":[1,1200.0]}},{"at":6720.0,"temperature":400.0,"what":{"stage_ended":[2,0.0]}},{"at":7470.0,"temperature":380.714,"what":{"stage_ended":[3,0.0]}}],"time_away":780.0,"heat_work":0.0,"time_forgiven":0.0,"hottest":380.714}}