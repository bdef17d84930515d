Add the vibration log every 1500 us, holding the ADC lock for 40 us?
  Refused: the current loop could be late. It may need 65 us, and has 50.
      25 us of its own work
      40 us while the vibration log holds the ADC lock
Add the vibration log every 1500 us, holding the ADC lock for 10 us?
  Refused: the thermal model could be late. It may need 8720 us, and has 8000.
     900 us of its own work
    2000 us for 80 jobs of the current loop
    1800 us for 9 jobs of the speed loop
    1500 us for 5 jobs of the CAN bus
    2520 us for 6 jobs of the vibration log
The shortest period that fits is 1600 us.
Add the vibration log every 1600 us, holding the ADC lock for 10 us?
  Admitted.
    current loop   done within   35 us, with   15 us to spare
    speed loop     done within  305 us, with  295 us to spare
    CAN bus        done within  880 us, with 1120 us to spare
    thermal model  done within 7750 us, with  250 us to spare
    vibration log  done within 1600 us, with    0 us to spare
When the processor is next idle, set the ceilings, and then start it.
Run the vibration log for 420 us every 800 us instead?
  Refused: the thermal model could be late. It may need 10400 us, and has 8000.
     900 us of its own work
    2000 us for 80 jobs of the current loop
    1800 us for 9 jobs of the speed loop
    1500 us for 5 jobs of the CAN bus
    4200 us for 10 jobs of the vibration log
Ease the log to 200 us, and wait until its old jobs are done and the processor is idle.
Run the vibration log for 200 us every 800 us instead?
  Admitted.
    current loop   done within   35 us, with   15 us to spare
    speed loop     done within  305 us, with  295 us to spare
    CAN bus        done within  880 us, with 1120 us to spare
    thermal model  done within 7600 us, with  400 us to spare
    vibration log  done within 1330 us, with  270 us to spare
Stop the vibration log, and remove it once its jobs are done.
When the processor is next idle, set the ceilings, and only then take the next request.
Add the brake check every 20000 us, holding the ADC lock for 5 us?
  Refused: the brake check could be late. It may need 1575 us, and has 300.
     100 us of its own work
      75 us for 3 jobs of the current loop
     200 us for 1 jobs of the speed loop
     300 us for 1 jobs of the CAN bus
     900 us for 1 jobs of the thermal model
Would other priorities from 1 to 40 do, with the CAN bus pinned?
  Move the speed loop from 40 to 31.
  Move the brake check from 5 to 32.
  Admitted.
    current loop   done within   30 us, with   20 us to spare
    speed loop     done within  550 us, with   50 us to spare
    CAN bus        done within 1030 us, with  970 us to spare
    thermal model  done within 2950 us, with 5050 us to spare
    brake check    done within  255 us, with   45 us to spare
When the processor is next idle, switch to those priorities, with these ceilings:
    ADC lock  50
    SPI lock  32
