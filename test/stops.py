#!/usr/bin/env python3
"""Stops the built server with real signals, on a real disk, and sees what a restart has."""
import os
import signal
import sys
import time

sys.dont_write_bytecode = True
from support.harness import (
    expect_refusal, in_empty_folder, join, send, server_log, server_until_killed,
    server_until_stopped, sign_in_operator, slow_disk,
)
from support.setting import Setting

OPTIONS = "--parameters 2 --staleness 0 --learning-rate 1"


def train(worker, clocks):
    for _ in range(clocks):
        worker.push([1, 2], loss=1)


def expect_restart_at(version):
    with server_until_stopped(["a"], OPTIONS):
        assert join("a").pull() == (version, (-version, -2 * version))


@in_empty_folder
def a_signal_saves_the_run(number):
    with server_until_killed(["a"], OPTIONS) as process:
        train(join("a"), 5)
        process.send_signal(number)
        assert process.wait(30) == 0
    assert os.listdir("saved") == ["version-5.checkpoint"]
    assert "checkpoint saved version=5" in server_log()
    expect_restart_at(5)


@in_empty_folder
def a_stop_waits_for_a_slow_disk():
    """It cuts off the checkpoint that's under way, and its own takes longer than requests get."""
    with server_until_killed(["a"], OPTIONS) as process, slow_disk(process, 5):
        worker, operator = join("a"), sign_in_operator()
        train(worker, 1)
        send(operator, "CHECKPOINT\n")
        train(worker, 1)
        process.terminate()
        assert process.wait(60) == 0
    expect_restart_at(2)


@in_empty_folder
def a_second_ctrl_c_does_not_wait_for_the_save():
    with server_until_killed(["a"], OPTIONS) as process:
        worker = join("a")
        train(worker, 1)
        assert sign_in_operator().request("CHECKPOINT") == [1]
        train(worker, 1)
        with slow_disk(process, 5):
            process.send_signal(signal.SIGINT)
            time.sleep(1)
            process.send_signal(signal.SIGINT)
            assert process.wait(30) == -signal.SIGINT
    expect_restart_at(1)
    assert os.listdir("saved") == ["version-1.checkpoint"]


@in_empty_folder
def a_stop_waits_for_the_clocks_that_are_being_applied():
    setting = Setting(workers=2, staleness=30, parameters=1 << 22)
    with server_until_killed(setting.names, setting.options) as process:
        setting.train(join(setting.names[0]), 31)
        operator = sign_in_operator()
        send(operator, f"REMOVE {setting.names[1]}\n")
        time.sleep(0.05)
        process.terminate()
        assert process.wait(60) == 0
    assert os.listdir("saved") == ["version-31.checkpoint"]


@in_empty_folder
def nothing_is_saved_while_the_folder_is_away():
    with server_until_killed(["a"], OPTIONS) as process:
        worker, operator = join("a"), sign_in_operator()
        train(worker, 1)
        os.rename("saved", "archive")
        with expect_refusal("not_saved"):
            operator.request("CHECKPOINT")
        os.mkdir("saved")
        with expect_refusal("not_saved"):
            operator.request("CHECKPOINT")
        os.rename("archive", "saved")
        assert operator.request("CHECKPOINT") == [1]

        os.rename("saved", "archive")
        os.mkdir("saved")
        train(worker, 1)
        process.terminate()
        assert process.wait(30) == 1
    assert server_log().count("no longer leads to the folder") == 3
    assert (os.listdir("saved"), os.listdir("archive")) == ([], ["version-1.checkpoint"])
    os.rename("archive", "saved")
    expect_restart_at(1)


a_signal_saves_the_run(signal.SIGTERM)
a_signal_saves_the_run(signal.SIGINT)
a_stop_waits_for_the_clocks_that_are_being_applied()
nothing_is_saved_while_the_folder_is_away()
a_stop_waits_for_a_slow_disk()
a_second_ctrl_c_does_not_wait_for_the_save()
