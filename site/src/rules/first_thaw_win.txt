64x6-160x1-176x5-247x4-299x5-381x12
