#!/bin/sh
exec stet run bench/round_costs.stet
