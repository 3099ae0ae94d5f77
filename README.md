# Tow offer dispatch

An auto club's HTTP service, which offers roadside jobs to suitable tow trucks in turn.

    stet build
    DISPATCHER_TOKENS="dee:$(openssl rand -hex 24)" tmp/main
