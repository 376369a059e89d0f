#!/bin/sh
exec stet run bench/drawn_costs.stet
