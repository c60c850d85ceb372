{"began":"2027-01-06T09:00:00Z","speed":1,"last_reading":{"boot":"earlier","uptime":5000,"date":"2027-01-06T10:00:00Z"},"firing":{"plan":{"stages":[{"temperature":40,"rate":300},{"temperature":40,"rate":300,"soak":7200},{"temperature":35,"rate":300}],"limits":{"bands":[{"low":0,"high":2000,"rate":300}],"tolerance":5,"continue_within":{"degrees":15,"time":600},"reheat_rate":80,"give_up_past":{"degrees":300,"time":10800}},"cooling_stage":2},"course":{"stage":1,"soaked":600,"target":40,"is_given_up":false},"temperature":40,"age":870,"events":[{"at":0,"temperature":20,"what":"started"},{"at":270,"temperature":40,"what":{"stage_ended":[0,0]}}],"time_away":0,"hottest":40}}